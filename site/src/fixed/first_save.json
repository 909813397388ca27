{"seed":2,"now":19438,"orders":[
{"minute":3685,"order":{"send":["almaz",{"cover":"b"}]}},
{"minute":3825,"order":{"spread":[{"trial":"process","arm":"control"},{"bed":"a","first":2,"size":2}]}},
{"minute":3825,"order":{"spread":[{"trial":"process","arm":"treatment"},{"bed":"c","first":2,"size":2}]}},
{"minute":4800,"order":{"send":["tolosa",{"cover":"d"}]}},
{"minute":4920,"order":{"spread":[{"trial":"honey_shade","arm":"control"},{"bed":"f","first":1,"size":2}]}},
{"minute":4920,"order":{"spread":[{"trial":"honey_shade","arm":"treatment"},{"bed":"g","first":0,"size":2}]}},
{"minute":5100,"order":{"send":["chaltu",{"uncover":"d"}]}},
{"minute":5110,"order":"cover_all"},
{"minute":5167,"order":{"clear":{"trial":"washed_depth","arm":"control"}}},
{"minute":6300,"order":{"send":["chaltu",{"measure":{"trial":"washed_depth","arm":"treatment"}}]}},
{"minute":6360,"order":{"send":["almaz",{"turn":{"trial":"cherry_turning","arm":"treatment"}}]}},
{"minute":7852,"order":{"clear":{"trial":"washed_shade","arm":"control"}}},
{"minute":9060,"order":"cover_all"},
{"minute":9162,"order":{"clear":{"trial":"variety","arm":"control"}}},
{"minute":9180,"order":{"spread":[{"trial":"honey_depth","arm":"control"},{"bed":"b","first":0,"size":3}]}},
{"minute":9180,"order":{"spread":[{"trial":"honey_depth","arm":"treatment"},{"bed":"c","first":0,"size":2}]}},
{"minute":9300,"order":"uncover_all"},
{"minute":9463,"order":{"clear":{"trial":"variety","arm":"treatment"}}},
{"minute":9564,"order":{"clear":{"trial":"cherry_turning","arm":"control"}}},
{"minute":10860,"order":"cover_all"},
{"minute":11101,"order":{"clear":{"trial":"washed_depth","arm":"treatment"}}},
{"minute":12226,"order":{"clear":{"trial":"process","arm":"control"}}},
{"minute":13684,"order":{"clear":{"trial":"cherry_turning","arm":"treatment"}}},
{"minute":13697,"order":"cover_all"},
{"minute":13822,"order":{"clear":{"trial":"process","arm":"treatment"}}},
{"minute":15121,"order":{"clear":{"trial":"washed_shade","arm":"treatment"}}},
{"minute":15158,"order":{"clear":{"trial":"honey_shade","arm":"control"}}},
{"minute":16497,"order":{"clear":{"trial":"honey_depth","arm":"control"}}},
{"minute":16644,"order":"cover_all"},
{"minute":18164,"order":{"clear":{"trial":"honey_shade","arm":"treatment"}}},
{"minute":19438,"order":{"clear":{"trial":"honey_depth","arm":"treatment"}}}
]}
