# Marks on the Doorframe

A number card game, served over TCP to any line-by-line client.
