{"folds":[{"pleats":[{"row":2},{"row":4},{"column":1},{"column":2}]},{"pleats":[{"row":1},{"row":3},{"row":4},{"column":2}]},{"pleats":[{"row":3},{"row":4},{"column":0},{"column":1}]},{"pleats":[{"row":0},{"row":3},{"row":4},{"row":5},{"column":0},{"column":1}]}],"replies_read":4}