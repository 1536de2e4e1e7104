Item,Line,Quantity
3,103,
