{"folds":[{"pleats":[{"row":2},{"row":4},{"column":1},{"column":2}]},{"pleats":[{"row":1},{"row":3},{"row":4},{"column":2}]},{"pleats":[{"row":1},{"row":3},{"row":4},{"column":1},{"column":2},{"column":3}]},{"pleats":[{"row":3},{"column":1},{"column":2},{"column":3}]},{"pleats":[{"row":3},{"row":4},{"row":5},{"column":0},{"column":2}]},{"pleats":[{"row":3},{"row":4},{"row":5},{"column":1},{"column":3}]},{"pleats":[{"row":2},{"row":3},{"row":4},{"row":5},{"column":0},{"column":3}]},{"pleats":[{"row":2},{"row":3},{"row":4},{"row":5},{"column":2}]},{"pleats":[{"row":3},{"row":4},{"row":5},{"column":2},{"column":3}]},{"pleats":[{"row":0},{"row":1},{"column":1},{"column":2},{"column":3}]}],"replies_read":10}