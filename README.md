# Notebook Cell Straightener

Reorders a notebook's cells so that running it from the top does what its author saw.
