{"bakery":{"stations":[[0,{"name":"Flour sieve","kind":"sieve","corner":{"x":1,"y":1},"is_turned":false,"powders":["flour"],"reach":2,"is_cleaned":true}],[1,{"name":"Spiral mixer","kind":"mixer","corner":{"x":5,"y":1},"is_turned":false,"powders":["flour"],"reach":2,"is_cleaned":false}],[2,{"name":"Bread bench","kind":"bench","corner":{"x":9,"y":1},"is_turned":false,"powders":["flour"],"reach":1,"is_cleaned":false}],[3,{"name":"Deck oven","kind":"oven","corner":{"x":15,"y":1},"is_turned":false,"powders":[],"reach":2,"is_cleaned":true}],[4,{"name":"Bread rack","kind":"rack","corner":{"x":20,"y":1},"is_turned":false,"powders":[],"reach":2,"is_cleaned":false}],[5,{"name":"Pastry bench","kind":"bench","corner":{"x":1,"y":6},"is_turned":false,"powders":["flour"],"reach":1,"is_cleaned":true}],[6,{"name":"Almond grinder","kind":"grinder","corner":{"x":10,"y":11},"is_turned":false,"powders":["almond"],"reach":4,"is_cleaned":false}],[7,{"name":"Pastry rack","kind":"rack","corner":{"x":17,"y":7},"is_turned":false,"powders":[],"reach":2,"is_cleaned":false}],[8,{"name":"Packing table","kind":"packing","corner":{"x":21,"y":9},"is_turned":false,"powders":[],"reach":2,"is_cleaned":true}],[9,{"name":"Egg whisk","kind":"mixer","corner":{"x":1,"y":10},"is_turned":false,"powders":[],"reach":2,"is_cleaned":false}],[10,{"name":"Cake mixer","kind":"mixer","corner":{"x":3,"y":13},"is_turned":false,"powders":["hazelnut"],"reach":1,"is_cleaned":false}],[11,{"name":"Cake bench","kind":"bench","corner":{"x":8,"y":13},"is_turned":false,"powders":[],"reach":2,"is_cleaned":false}],[12,{"name":"Cake oven","kind":"oven","corner":{"x":15,"y":13},"is_turned":false,"powders":[],"reach":2,"is_cleaned":true}],[13,{"name":"Cake rack","kind":"rack","corner":{"x":20,"y":13},"is_turned":false,"powders":[],"reach":2,"is_cleaned":false}]],"products":[[0,{"name":"Sourdough loaf","recipe":["flour","salt","spelt"],"label":[["sesame","may_contain"],["wheat","contains"]],"route":[{"stop":0},{"stop":1},{"stop":2},{"stop":3},{"stop":4},{"stop":8}]}],[1,{"name":"Sesame bagel","recipe":["flour","sesame_seeds","yeast","salt"],"label":[["wheat","contains"],["sesame","contains"]],"route":[{"stop":0},{"stop":1},{"stop":2},{"stop":3},{"stop":4},{"stop":8}]}],[2,{"name":"Croissant","recipe":["flour","butter","eggs","yeast"],"label":[["wheat","contains"],["milk","contains"],["egg","contains"]],"route":[{"stop":0},{"stop":5},{"stop":3},{"stop":7},{"stop":8}]}],[3,{"name":"Frangipane tart","recipe":["flour","ground_almonds","butter","eggs","pears"],"label":[["hazelnut","may_contain"],["wheat","contains"],["almond","contains"],["milk","contains"],["egg","contains"]],"route":[{"stop":0},{"stop":5},{"stop":6},{"stop":11},{"stop":12},{"stop":13},{"stop":8}]}],[4,{"name":"Hazelnut torte","recipe":["ground_hazelnuts","butter","eggs","cocoa","soy_lecithin"],"label":[["wheat","may_contain"],["almond","may_contain"],["hazelnut","contains"],["milk","contains"],["egg","contains"],["soy","contains"]],"route":[{"stop":10},{"stop":11},{"stop":12},{"stop":13},{"stop":8}]}],[5,{"name":"Meringue","recipe":["eggs","sugar","vanilla"],"label":[["almond","may_contain"],["milk","may_contain"],["egg","contains"]],"route":[{"stop":9},{"stop":12},{"stop":7},{"stop":8}]}]]},"baseline":{"stations":[[0,{"name":"Flour sieve","kind":"sieve","corner":{"x":1,"y":1},"is_turned":false,"powders":["flour"],"reach":2,"is_cleaned":true}],[1,{"name":"Spiral mixer","kind":"mixer","corner":{"x":5,"y":1},"is_turned":false,"powders":["flour"],"reach":2,"is_cleaned":false}],[2,{"name":"Bread bench","kind":"bench","corner":{"x":9,"y":1},"is_turned":false,"powders":["flour"],"reach":1,"is_cleaned":false}],[3,{"name":"Deck oven","kind":"oven","corner":{"x":15,"y":1},"is_turned":false,"powders":[],"reach":2,"is_cleaned":true}],[4,{"name":"Bread rack","kind":"rack","corner":{"x":20,"y":1},"is_turned":false,"powders":[],"reach":2,"is_cleaned":false}],[5,{"name":"Pastry bench","kind":"bench","corner":{"x":1,"y":6},"is_turned":false,"powders":["flour"],"reach":1,"is_cleaned":true}],[6,{"name":"Almond grinder","kind":"grinder","corner":{"x":10,"y":8},"is_turned":false,"powders":["almond"],"reach":4,"is_cleaned":false}],[7,{"name":"Pastry rack","kind":"rack","corner":{"x":17,"y":7},"is_turned":false,"powders":[],"reach":2,"is_cleaned":false}],[8,{"name":"Packing table","kind":"packing","corner":{"x":21,"y":9},"is_turned":false,"powders":[],"reach":2,"is_cleaned":true}],[9,{"name":"Egg whisk","kind":"mixer","corner":{"x":1,"y":10},"is_turned":false,"powders":[],"reach":2,"is_cleaned":false}],[10,{"name":"Cake mixer","kind":"mixer","corner":{"x":3,"y":13},"is_turned":false,"powders":["hazelnut"],"reach":1,"is_cleaned":false}],[11,{"name":"Cake bench","kind":"bench","corner":{"x":8,"y":13},"is_turned":false,"powders":[],"reach":2,"is_cleaned":false}],[12,{"name":"Cake oven","kind":"oven","corner":{"x":15,"y":13},"is_turned":false,"powders":[],"reach":2,"is_cleaned":true}],[13,{"name":"Cake rack","kind":"rack","corner":{"x":20,"y":13},"is_turned":false,"powders":[],"reach":2,"is_cleaned":false}]],"products":[[0,{"name":"Sourdough loaf","recipe":["flour","salt"],"label":[["sesame","may_contain"],["wheat","contains"]],"route":[{"stop":0},{"stop":1},{"stop":2},{"stop":3},{"stop":4},{"stop":8}]}],[1,{"name":"Sesame bagel","recipe":["flour","sesame_seeds","yeast","salt"],"label":[["wheat","contains"],["sesame","contains"]],"route":[{"stop":0},{"stop":1},{"stop":2},{"stop":3},{"stop":4},{"stop":8}]}],[2,{"name":"Croissant","recipe":["flour","butter","eggs","yeast"],"label":[["wheat","contains"],["milk","contains"],["egg","contains"]],"route":[{"stop":0},{"stop":5},{"stop":3},{"stop":7},{"stop":8}]}],[3,{"name":"Frangipane tart","recipe":["flour","ground_almonds","butter","eggs","pears"],"label":[["hazelnut","may_contain"],["wheat","contains"],["almond","contains"],["milk","contains"],["egg","contains"]],"route":[{"stop":0},{"stop":5},{"stop":6},{"stop":11},{"stop":12},{"stop":13},{"stop":8}]}],[4,{"name":"Hazelnut torte","recipe":["ground_hazelnuts","butter","eggs","cocoa","soy_lecithin"],"label":[["wheat","may_contain"],["almond","may_contain"],["hazelnut","contains"],["milk","contains"],["egg","contains"],["soy","contains"]],"route":[{"stop":10},{"stop":11},{"stop":12},{"stop":13},{"stop":8}]}],[5,{"name":"Meringue","recipe":["eggs","sugar","vanilla"],"label":[["almond","may_contain"],["milk","may_contain"],["egg","contains"]],"route":[{"stop":9},{"stop":12},{"stop":7},{"stop":8}]}]]}}
