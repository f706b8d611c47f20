# pedigree

Draws family charts in the terminal, and works out how any two members are related.
