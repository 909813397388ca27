{"seed":2,"now":8100,"orders":[{"minute":3680,"order":"cover_all"},{"minute":5110,"order":"cover_all"},{"minute":6529,"order":"cover_all"},{"minute":8100,"order":{"clear":{"trial":"washed_depth","arm":"control"}}}],"records":[
{"tag":{"trial":"cherry_turning","arm":"control"},"spread":{"plot":{"bed":"d","first":0,"size":2},"minute":480},"readings":[{"minute":3377,"tenths":268},{"minute":6274,"tenths":161},{"minute":8066,"tenths":121}],"wet_minutes":[],"missed_turns":[5205]},
{"tag":{"trial":"cherry_turning","arm":"treatment"},"spread":{"plot":{"bed":"d","first":2,"size":2},"minute":480},"readings":[{"minute":3391,"tenths":312},{"minute":6288,"tenths":200}],"wet_minutes":[],"missed_turns":[3728,5177,6612]},
{"tag":{"trial":"washed_depth","arm":"control"},"spread":{"plot":{"bed":"b","first":0,"size":3},"minute":600},"stored_at":8100,"readings":[{"minute":3499,"tenths":162},{"minute":5075,"tenths":118},{"minute":5151,"tenths":114},{"minute":6637,"tenths":100}],"wet_minutes":[],"missed_turns":[3731,5243]},
{"tag":{"trial":"washed_depth","arm":"treatment"},"spread":{"plot":{"bed":"f","first":0,"size":1},"minute":600},"readings":[{"minute":3516,"tenths":259},{"minute":6415,"tenths":174}],"wet_minutes":[],"missed_turns":[5183]},
{"tag":{"trial":"washed_shade","arm":"control"},"spread":{"plot":{"bed":"e","first":0,"size":2},"minute":1980},"readings":[{"minute":4876,"tenths":198},{"minute":7772,"tenths":123},{"minute":7968,"tenths":115},{"minute":8044,"tenths":110}],"wet_minutes":[],"missed_turns":[5225]},
{"tag":{"trial":"washed_shade","arm":"treatment"},"spread":{"plot":{"bed":"g","first":2,"size":2},"minute":1980},"readings":[{"minute":4889,"tenths":286},{"minute":7788,"tenths":193}],"wet_minutes":[],"missed_turns":[5220]},
{"tag":{"trial":"variety","arm":"control"},"spread":{"plot":{"bed":"c","first":0,"size":2},"minute":2280},"readings":[{"minute":5181,"tenths":206},{"minute":8087,"tenths":120}],"wet_minutes":[],"missed_turns":[]},
{"tag":{"trial":"variety","arm":"treatment"},"spread":{"plot":{"bed":"e","first":2,"size":2},"minute":2280},"readings":[{"minute":5197,"tenths":208}],"wet_minutes":[],"missed_turns":[5237]},
{"tag":{"trial":"process","arm":"control"},"readings":[],"wet_minutes":[],"missed_turns":[]},
{"tag":{"trial":"process","arm":"treatment"},"readings":[],"wet_minutes":[],"missed_turns":[]},
{"tag":{"trial":"honey_shade","arm":"control"},"readings":[],"wet_minutes":[],"missed_turns":[]},
{"tag":{"trial":"honey_shade","arm":"treatment"},"readings":[],"wet_minutes":[],"missed_turns":[]},
{"tag":{"trial":"honey_depth","arm":"control"},"readings":[],"wet_minutes":[],"missed_turns":[]},
{"tag":{"trial":"honey_depth","arm":"treatment"},"readings":[],"wet_minutes":[],"missed_turns":[]}]}
