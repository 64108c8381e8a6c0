# quote-splitter
Compares suppliers' quotes for building materials, and divides an order among them to reduce its delivered cost.
