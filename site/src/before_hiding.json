{"bakery":{"stations":[[0,{"stet_version":2,"name":"Flour sieve","kind":"sieve","corner":{"x":1,"y":1},"is_turned":false,"powders":[0],"reach":2,"is_cleaned":true}],[1,{"stet_version":2,"name":"Spiral mixer","kind":"mixer","corner":{"x":5,"y":1},"is_turned":false,"powders":[0],"reach":2,"is_cleaned":false}],[2,{"stet_version":2,"name":"Bread bench","kind":"bench","corner":{"x":9,"y":1},"is_turned":false,"powders":[0],"reach":1,"is_cleaned":false}],[3,{"stet_version":2,"name":"Deck oven","kind":"oven","corner":{"x":15,"y":1},"is_turned":false,"powders":[],"reach":2,"is_cleaned":true}],[4,{"stet_version":2,"name":"Bread rack","kind":"rack","corner":{"x":20,"y":1},"is_turned":false,"powders":[],"reach":2,"is_cleaned":false}],[5,{"stet_version":2,"name":"Pastry bench","kind":"bench","corner":{"x":1,"y":6},"is_turned":false,"powders":[0],"reach":1,"is_cleaned":true}],[6,{"stet_version":2,"name":"Almond grinder","kind":"grinder","corner":{"x":10,"y":8},"is_turned":false,"powders":[2],"reach":4,"is_cleaned":false}],[7,{"stet_version":2,"name":"Pastry rack","kind":"rack","corner":{"x":17,"y":7},"is_turned":false,"powders":[],"reach":2,"is_cleaned":false}],[8,{"stet_version":2,"name":"Packing table","kind":"packing","corner":{"x":21,"y":9},"is_turned":false,"powders":[],"reach":2,"is_cleaned":true}],[9,{"stet_version":2,"name":"Egg whisk","kind":"mixer","corner":{"x":1,"y":10},"is_turned":false,"powders":[],"reach":2,"is_cleaned":false}],[10,{"stet_version":2,"name":"Cake mixer","kind":"mixer","corner":{"x":3,"y":13},"is_turned":false,"powders":[4],"reach":1,"is_cleaned":false}],[11,{"stet_version":2,"name":"Cake bench","kind":"bench","corner":{"x":8,"y":13},"is_turned":false,"powders":[],"reach":2,"is_cleaned":false}],[12,{"stet_version":2,"name":"Cake oven","kind":"oven","corner":{"x":15,"y":13},"is_turned":false,"powders":[],"reach":2,"is_cleaned":true}],[13,{"stet_version":2,"name":"Cake rack","kind":"rack","corner":{"x":20,"y":13},"is_turned":false,"powders":[],"reach":2,"is_cleaned":false}]],"products":[[0,{"stet_version":2,"name":"Sourdough loaf","recipe":[0,13],"label":[["sesame","may_contain"],["wheat","contains"]],"route":[{"stop":0},{"stop":1},{"stop":2},{"stop":3},{"stop":4},{"stop":8}]}],[1,{"stet_version":2,"name":"Sesame bagel","recipe":[0,5,16,13],"label":[["wheat","contains"],["sesame","contains"]],"route":[{"stop":0},{"stop":1},{"stop":2},{"stop":3},{"stop":4},{"stop":8}]}],[2,{"stet_version":2,"name":"Croissant","recipe":[0,7,9,16],"label":[["wheat","contains"],["milk","contains"],["egg","contains"]],"route":[{"stop":0},{"stop":5},{"stop":3},{"stop":7},{"stop":8}]}],[3,{"stet_version":2,"name":"Frangipane tart","recipe":[0,2,7,9,12],"label":[["hazelnut","may_contain"],["wheat","contains"],["almond","contains"],["milk","contains"],["egg","contains"]],"route":[{"stop":0},{"stop":5},{"stop":6},{"stop":11},{"stop":12},{"stop":13},{"stop":8}]}],[4,{"stet_version":2,"name":"Hazelnut torte","recipe":[4,7,9,11,10],"label":[["wheat","may_contain"],["almond","may_contain"],["hazelnut","contains"],["milk","contains"],["egg","contains"],["soy","contains"]],"route":[{"stop":10},{"stop":11},{"stop":12},{"stop":13},{"stop":8}]}],[5,{"stet_version":2,"name":"Meringue","recipe":[9,14,15],"label":[["almond","may_contain"],["milk","may_contain"],["egg","contains"]],"route":[{"stop":9},{"stop":12},{"stop":7},{"stop":8}]}]],"pantry":[[0,{"name":"Wheat flour","contains":["wheat"],"may_contain":[],"is_powder":true}],[1,{"name":"Spelt flour","contains":["wheat"],"may_contain":[],"is_powder":true}],[2,{"name":"Ground almonds","contains":["almond"],"may_contain":[],"is_powder":true}],[3,{"name":"Marzipan","contains":["almond"],"may_contain":[],"is_powder":false}],[4,{"name":"Ground hazelnuts","contains":["hazelnut"],"may_contain":[],"is_powder":true}],[5,{"name":"Sesame seeds","contains":["sesame"],"may_contain":[],"is_powder":false}],[6,{"name":"Tahini","contains":["sesame"],"may_contain":[],"is_powder":false}],[7,{"name":"Butter","contains":["milk"],"may_contain":[],"is_powder":false}],[8,{"name":"Cream","contains":["milk"],"may_contain":[],"is_powder":false}],[9,{"name":"Eggs","contains":["egg"],"may_contain":[],"is_powder":false}],[10,{"name":"Soy lecithin","contains":["soy"],"may_contain":[],"is_powder":false}],[11,{"name":"Cocoa","contains":[],"may_contain":[],"is_powder":false}],[12,{"name":"Pears","contains":[],"may_contain":[],"is_powder":false}],[13,{"name":"Salt","contains":[],"may_contain":[],"is_powder":false}],[14,{"name":"Sugar","contains":[],"may_contain":[],"is_powder":false}],[15,{"name":"Vanilla","contains":[],"may_contain":[],"is_powder":false}],[16,{"name":"Yeast","contains":[],"may_contain":[],"is_powder":false}],[17,{"name":"Walnut pieces","contains":["walnut"],"may_contain":[],"is_powder":false}],[18,{"name":"Mustard seeds","contains":["mustard"],"may_contain":[],"is_powder":false}],[19,{"name":"Dried apricots","contains":["sulphites"],"may_contain":[],"is_powder":false}]]},"baseline":{"stations":[[0,{"stet_version":2,"name":"Flour sieve","kind":"sieve","corner":{"x":1,"y":1},"is_turned":false,"powders":[0],"reach":2,"is_cleaned":true}],[1,{"stet_version":2,"name":"Spiral mixer","kind":"mixer","corner":{"x":5,"y":1},"is_turned":false,"powders":[0],"reach":2,"is_cleaned":false}],[2,{"stet_version":2,"name":"Bread bench","kind":"bench","corner":{"x":9,"y":1},"is_turned":false,"powders":[0],"reach":1,"is_cleaned":false}],[3,{"stet_version":2,"name":"Deck oven","kind":"oven","corner":{"x":15,"y":1},"is_turned":false,"powders":[],"reach":2,"is_cleaned":true}],[4,{"stet_version":2,"name":"Bread rack","kind":"rack","corner":{"x":20,"y":1},"is_turned":false,"powders":[],"reach":2,"is_cleaned":false}],[5,{"stet_version":2,"name":"Pastry bench","kind":"bench","corner":{"x":1,"y":6},"is_turned":false,"powders":[0],"reach":1,"is_cleaned":true}],[6,{"stet_version":2,"name":"Almond grinder","kind":"grinder","corner":{"x":10,"y":8},"is_turned":false,"powders":[2],"reach":4,"is_cleaned":false}],[7,{"stet_version":2,"name":"Pastry rack","kind":"rack","corner":{"x":17,"y":7},"is_turned":false,"powders":[],"reach":2,"is_cleaned":false}],[8,{"stet_version":2,"name":"Packing table","kind":"packing","corner":{"x":21,"y":9},"is_turned":false,"powders":[],"reach":2,"is_cleaned":true}],[9,{"stet_version":2,"name":"Egg whisk","kind":"mixer","corner":{"x":1,"y":10},"is_turned":false,"powders":[],"reach":2,"is_cleaned":false}],[10,{"stet_version":2,"name":"Cake mixer","kind":"mixer","corner":{"x":3,"y":13},"is_turned":false,"powders":[4],"reach":1,"is_cleaned":false}],[11,{"stet_version":2,"name":"Cake bench","kind":"bench","corner":{"x":8,"y":13},"is_turned":false,"powders":[],"reach":2,"is_cleaned":false}],[12,{"stet_version":2,"name":"Cake oven","kind":"oven","corner":{"x":15,"y":13},"is_turned":false,"powders":[],"reach":2,"is_cleaned":true}],[13,{"stet_version":2,"name":"Cake rack","kind":"rack","corner":{"x":20,"y":13},"is_turned":false,"powders":[],"reach":2,"is_cleaned":false}]],"products":[[0,{"stet_version":2,"name":"Sourdough loaf","recipe":[0,13],"label":[["sesame","may_contain"],["wheat","contains"]],"route":[{"stop":0},{"stop":1},{"stop":2},{"stop":3},{"stop":4},{"stop":8}]}],[1,{"stet_version":2,"name":"Sesame bagel","recipe":[0,5,16,13],"label":[["wheat","contains"],["sesame","contains"]],"route":[{"stop":0},{"stop":1},{"stop":2},{"stop":3},{"stop":4},{"stop":8}]}],[2,{"stet_version":2,"name":"Croissant","recipe":[0,7,9,16],"label":[["wheat","contains"],["milk","contains"],["egg","contains"]],"route":[{"stop":0},{"stop":5},{"stop":3},{"stop":7},{"stop":8}]}],[3,{"stet_version":2,"name":"Frangipane tart","recipe":[0,2,7,9,12],"label":[["hazelnut","may_contain"],["wheat","contains"],["almond","contains"],["milk","contains"],["egg","contains"]],"route":[{"stop":0},{"stop":5},{"stop":6},{"stop":11},{"stop":12},{"stop":13},{"stop":8}]}],[4,{"stet_version":2,"name":"Hazelnut torte","recipe":[4,7,9,11,10],"label":[["wheat","may_contain"],["almond","may_contain"],["hazelnut","contains"],["milk","contains"],["egg","contains"],["soy","contains"]],"route":[{"stop":10},{"stop":11},{"stop":12},{"stop":13},{"stop":8}]}],[5,{"stet_version":2,"name":"Meringue","recipe":[9,14,15],"label":[["almond","may_contain"],["milk","may_contain"],["egg","contains"]],"route":[{"stop":9},{"stop":12},{"stop":7},{"stop":8}]}]],"pantry":[[0,{"name":"Wheat flour","contains":["wheat"],"may_contain":[],"is_powder":true}],[1,{"name":"Spelt flour","contains":["wheat"],"may_contain":[],"is_powder":true}],[2,{"name":"Ground almonds","contains":["almond"],"may_contain":[],"is_powder":true}],[3,{"name":"Marzipan","contains":["almond"],"may_contain":[],"is_powder":false}],[4,{"name":"Ground hazelnuts","contains":["hazelnut"],"may_contain":[],"is_powder":true}],[5,{"name":"Sesame seeds","contains":["sesame"],"may_contain":[],"is_powder":false}],[6,{"name":"Tahini","contains":["sesame"],"may_contain":[],"is_powder":false}],[7,{"name":"Butter","contains":["milk"],"may_contain":[],"is_powder":false}],[8,{"name":"Cream","contains":["milk"],"may_contain":[],"is_powder":false}],[9,{"name":"Eggs","contains":["egg"],"may_contain":[],"is_powder":false}],[10,{"name":"Soy lecithin","contains":["soy"],"may_contain":[],"is_powder":false}],[11,{"name":"Cocoa","contains":[],"may_contain":[],"is_powder":false}],[12,{"name":"Pears","contains":[],"may_contain":[],"is_powder":false}],[13,{"name":"Salt","contains":[],"may_contain":[],"is_powder":false}],[14,{"name":"Sugar","contains":[],"may_contain":[],"is_powder":false}],[15,{"name":"Vanilla","contains":[],"may_contain":[],"is_powder":false}],[16,{"name":"Yeast","contains":[],"may_contain":[],"is_powder":false}],[17,{"name":"Walnut pieces","contains":["walnut"],"may_contain":[],"is_powder":false}],[18,{"name":"Mustard seeds","contains":["mustard"],"may_contain":[],"is_powder":false}],[19,{"name":"Dried apricots","contains":["sulphites"],"may_contain":[],"is_powder":false}]]}}