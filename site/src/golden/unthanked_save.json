{"folds":[{"pleats":[{"row":4},{"column":1},{"column":2}],"kind":"ordinary"},{"pleats":[{"row":1},{"row":3},{"row":4},{"column":2}],"kind":"ordinary"},{"pleats":[{"row":3},{"row":4},{"column":0},{"column":1}],"kind":"ordinary"},{"pleats":[{"row":0},{"row":3},{"row":4},{"row":5},{"column":0},{"column":1}],"kind":"ordinary"}],"replies_read":4}