{"memory":{"ties":[{"lesson":"own_name","keepsake":"bell","life":1},{"lesson":"your_name","keepsake":"shell","life":1},{"lesson":"cat","keepsake":"myrrh","life":1},{"lesson":"hop","keepsake":"candle","life":1},{"lesson":"flap","keepsake":"star_anise","life":1},{"lesson":"peekaboo","keepsake":"pine_cone","life":1},{"lesson":"fetch","keepsake":"lavender","life":1},{"lesson":"whistle","keepsake":"orange","life":1},{"lesson":"lullaby","keepsake":"ribbon","life":1},{"lesson":"spark","keepsake":"yarn","life":1},{"lesson":"smoke_ring","keepsake":"cinnamon","life":1}]},"visits":11,"nest":{"places":[1,2,11,12,3,4,6,7,8,13,17,10,16,9,14,15,5,0],"lumps":[]},"past":[],"names":{"bird":"Ember","keeper":"Ada","cat":"Biscuit"},"basket":["feather","paper_boat","mitten"]}
