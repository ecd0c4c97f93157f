// Points and rectangles, in ticks. x grows to the east, and y to the south.

pub data Point { x: Int, y: Int }
