{"memory":{"ties":[{"lesson":"your_name","keepsake":"orange","life":1},{"lesson":"moon","keepsake":"bell","life":1},{"lesson":"flap","keepsake":"button","life":1},{"lesson":"glide","keepsake":"shell","life":1},{"lesson":"fetch","keepsake":"ribbon","life":1},{"lesson":"own_name","keepsake":"ribbon","life":2},{"lesson":"cat","keepsake":"bell","life":2},{"lesson":"tag","keepsake":"button","life":2},{"lesson":"moon_race","keepsake":"shell","life":2},{"lesson":"twirl","keepsake":"orange","life":2},{"lesson":"hop","keepsake":"button","life":3},{"lesson":"peekaboo","keepsake":"ribbon","life":3},{"lesson":"hide_and_seek","keepsake":"myrrh","life":3},{"lesson":"loop_the_loop","keepsake":"acorn","life":3}]},"visits":4,"nest":{"places":[12,1,13,14,8,9,6,11,16,3,5,10,7,2,17,4,15,0]},"past":[{"name":"Ember","memory":{"ties":[{"lesson":"own_name","keepsake":"myrrh","life":1},{"lesson":"your_name","keepsake":"orange","life":1},{"lesson":"cat","keepsake":"pine_cone","life":1},{"lesson":"moon","keepsake":"bell","life":1},{"lesson":"hop","keepsake":"cinnamon","life":1},{"lesson":"flap","keepsake":"button","life":1},{"lesson":"glide","keepsake":"shell","life":1},{"lesson":"peekaboo","keepsake":"mitten","life":1},{"lesson":"fetch","keepsake":"ribbon","life":1},{"lesson":"hide_and_seek","keepsake":"star_anise","life":1},{"lesson":"tag","keepsake":"yarn","life":1},{"lesson":"moon_race","keepsake":"lavender","life":1}]},"spared":["orange","ribbon","mitten","button","shell","bell"]},{"name":"Ember","memory":{"ties":[{"lesson":"your_name","keepsake":"orange","life":1},{"lesson":"moon","keepsake":"bell","life":1},{"lesson":"flap","keepsake":"button","life":1},{"lesson":"glide","keepsake":"shell","life":1},{"lesson":"peekaboo","keepsake":"mitten","life":1},{"lesson":"fetch","keepsake":"ribbon","life":1},{"lesson":"own_name","keepsake":"ribbon","life":2},{"lesson":"cat","keepsake":"bell","life":2},{"lesson":"hop","keepsake":"myrrh","life":2},{"lesson":"hide_and_seek","keepsake":"acorn","life":2},{"lesson":"tag","keepsake":"button","life":2},{"lesson":"moon_race","keepsake":"shell","life":2},{"lesson":"loop_the_loop","keepsake":"mitten","life":2},{"lesson":"whistle","keepsake":"candle","life":2},{"lesson":"lullaby","keepsake":"star_anise","life":2},{"lesson":"twirl","keepsake":"orange","life":2},{"lesson":"waltz","keepsake":"pine_cone","life":2},{"lesson":"spark","keepsake":"lavender","life":2}]},"spared":["orange","ribbon","button","shell","bell"]}],"names":{"bird":"Ember","keeper":"","cat":"Biscuit"},"basket":["shell","spoon","mitten","lavender","pine_cone","cinnamon","star_anise","candle","bell","orange"]}
