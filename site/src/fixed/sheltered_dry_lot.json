{"seed":3,"now":6780,"orders":[{"minute":3680,"order":"cover_all"},{"minute":5095,"order":"cover_all"},{"minute":6210,"order":{"send":["almaz",{"cover":"b"}]}},{"minute":6589,"order":"cover_all"}],"records":[
{"tag":{"trial":"cherry_turning","arm":"control"},"spread":{"plot":{"bed":"d","first":0,"size":2},"minute":480},"readings":[{"minute":3377,"tenths":268},{"minute":6274,"tenths":156}],"wet_minutes":[],"missed_turns":[6704],"moves":[]},
{"tag":{"trial":"cherry_turning","arm":"treatment"},"spread":{"plot":{"bed":"d","first":2,"size":2},"minute":480},"readings":[{"minute":3391,"tenths":291},{"minute":6288,"tenths":180}],"wet_minutes":[],"missed_turns":[3728,5177],"moves":[]},
{"tag":{"trial":"washed_depth","arm":"control"},"spread":{"plot":{"bed":"b","first":0,"size":3},"minute":600},"readings":[{"minute":3499,"tenths":164},{"minute":5086,"tenths":117},{"minute":5164,"tenths":118},{"minute":6622,"tenths":111}],"wet_minutes":[],"missed_turns":[3731,6393,6513,6633],"moves":[]},
{"tag":{"trial":"washed_depth","arm":"treatment"},"spread":{"plot":{"bed":"f","first":0,"size":1},"minute":600},"readings":[{"minute":3516,"tenths":249},{"minute":6415,"tenths":167}],"wet_minutes":[],"missed_turns":[5183],"moves":[]},
{"tag":{"trial":"washed_shade","arm":"control"},"spread":{"plot":{"bed":"e","first":0,"size":2},"minute":1980},"readings":[{"minute":4876,"tenths":202}],"wet_minutes":[],"missed_turns":[],"moves":[]},
{"tag":{"trial":"washed_shade","arm":"treatment"},"spread":{"plot":{"bed":"g","first":2,"size":2},"minute":1980},"readings":[{"minute":4889,"tenths":274}],"wet_minutes":[],"missed_turns":[],"moves":[]},
{"tag":{"trial":"variety","arm":"control"},"spread":{"plot":{"bed":"c","first":0,"size":2},"minute":2280},"readings":[{"minute":5222,"tenths":208}],"wet_minutes":[],"missed_turns":[6636],"moves":[]},
{"tag":{"trial":"variety","arm":"treatment"},"spread":{"plot":{"bed":"e","first":2,"size":2},"minute":2280},"readings":[{"minute":5238,"tenths":203}],"wet_minutes":[],"missed_turns":[],"moves":[]},
{"tag":{"trial":"process","arm":"control"},"readings":[],"wet_minutes":[],"missed_turns":[],"moves":[]},
{"tag":{"trial":"process","arm":"treatment"},"readings":[],"wet_minutes":[],"missed_turns":[],"moves":[]},
{"tag":{"trial":"honey_shade","arm":"control"},"readings":[],"wet_minutes":[],"missed_turns":[],"moves":[]},
{"tag":{"trial":"honey_shade","arm":"treatment"},"readings":[],"wet_minutes":[],"missed_turns":[],"moves":[]},
{"tag":{"trial":"honey_depth","arm":"control"},"readings":[],"wet_minutes":[],"missed_turns":[],"moves":[]},
{"tag":{"trial":"honey_depth","arm":"treatment"},"readings":[],"wet_minutes":[],"missed_turns":[],"moves":[]}]}
