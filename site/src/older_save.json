{"name":"Example block","prices":{"chosen":[]},"plots":[[1,{"id":1,"name":"Maïga","outline":{"x":0,"y":0,"width":10,"depth":9},"use":{"house":{"height":6.2,"slope":"south","spouts":[[{"side":"south","meter":2},"clear"],[{"side":"south","meter":7},"clear"]],"meters":[[{"side":"east","meter":0},{"seen":{"grade":"worn","cracks":[],"material":"round_brick","thickness":45}}],[{"side":"east","meter":1},{"seen":{"grade":"worn","cracks":[{"meter":1,"width":"hairline","course":"vertical"}],"material":"round_brick","thickness":45}}],[{"side":"east","meter":2},{"seen":{"grade":"worn","cracks":[],"material":"round_brick","thickness":45}}],[{"side":"east","meter":3},{"seen":{"grade":"worn","cracks":[],"material":"round_brick","thickness":45}}],[{"side":"east","meter":4},{"seen":{"grade":"worn","cracks":[],"material":"round_brick","thickness":45}}],[{"side":"east","meter":5},{"seen":{"grade":"worn","cracks":[],"material":"round_brick","thickness":45}}],[{"side":"east","meter":6},{"seen":{"grade":"sound","cracks":[],"material":"round_brick","thickness":45}}],[{"side":"east","meter":7},{"seen":{"grade":"sound","cracks":[],"material":"round_brick","thickness":45}}],[{"side":"east","meter":8},{"seen":{"grade":"sound","cracks":[],"material":"round_brick","thickness":45}}],[{"side":"south","meter":0},{"seen":{"grade":"sound","cracks":[],"material":"round_brick","thickness":45}}],[{"side":"south","meter":1},{"seen":{"grade":"sound","cracks":[],"material":"round_brick","thickness":45}}],[{"side":"south","meter":2},{"seen":{"grade":"sound","cracks":[],"material":"round_brick","thickness":45}}],[{"side":"south","meter":3},{"seen":{"grade":"sound","cracks":[],"material":"round_brick","thickness":45}}],[{"side":"south","meter":4},{"seen":{"grade":"sound","cracks":[],"material":"round_brick","thickness":45}}],[{"side":"south","meter":5},{"seen":{"grade":"sound","cracks":[],"material":"round_brick","thickness":45}}],[{"side":"south","meter":6},{"seen":{"grade":"sound","cracks":[],"material":"round_brick","thickness":45}}],[{"side":"south","meter":7},{"seen":{"grade":"sound","cracks":[],"material":"round_brick","thickness":45}}],[{"side":"south","meter":8},{"seen":{"grade":"sound","cracks":[],"material":"round_brick","thickness":45}}],[{"side":"south","meter":9},{"seen":{"grade":"sound","cracks":[],"material":"round_brick","thickness":45}}],[{"side":"north","meter":0},{"seen":{"grade":"sound","cracks":[],"material":"round_brick","thickness":45}}],[{"side":"north","meter":1},{"seen":{"grade":"sound","cracks":[],"material":"round_brick","thickness":45}}],[{"side":"north","meter":2},{"seen":{"grade":"sound","cracks":[],"material":"round_brick","thickness":45}}],[{"side":"north","meter":3},{"seen":{"grade":"sound","cracks":[],"material":"round_brick","thickness":45}}],[{"side":"north","meter":4},{"seen":{"grade":"sound","cracks":[],"material":"round_brick","thickness":45}}],[{"side":"north","meter":5},{"seen":{"grade":"sound","cracks":[],"material":"round_brick","thickness":45}}],[{"side":"north","meter":6},{"seen":{"grade":"sound","cracks":[],"material":"round_brick","thickness":45}}],[{"side":"north","meter":7},{"seen":{"grade":"sound","cracks":[],"material":"round_brick","thickness":45}}],[{"side":"north","meter":8},{"seen":{"grade":"sound","cracks":[],"material":"round_brick","thickness":45}}],[{"side":"north","meter":9},{"seen":{"grade":"sound","cracks":[],"material":"round_brick","thickness":45}}]]}},"remarks":""}],[2,{"id":2,"name":"Touré","outline":{"x":10,"y":0,"width":11,"depth":6},"use":{"house":{"height":3.2,"slope":"north","spouts":[[{"side":"north","meter":2},"clear"],[{"side":"north","meter":8},"clear"]],"meters":[[{"side":"west","meter":0},{"seen":{"grade":"failing","cracks":[],"material":"round_brick","thickness":45}}],[{"side":"west","meter":1},{"seen":{"grade":"failing","cracks":[{"meter":1,"width":"hairline","course":"vertical"}],"material":"round_brick","thickness":45}}],[{"side":"west","meter":2},{"seen":{"grade":"failing","cracks":[],"material":"round_brick","thickness":45}}],[{"side":"west","meter":3},{"seen":{"grade":"failing","cracks":[],"material":"round_brick","thickness":45}}],[{"side":"west","meter":4},{"seen":{"grade":"failing","cracks":[{"meter":4,"width":"gaping","course":"diagonal"}],"material":"round_brick","thickness":45}}],[{"side":"west","meter":5},{"seen":{"grade":"failing","cracks":[],"material":"round_brick","thickness":45}}],[{"side":"east","meter":0},{"seen":{"grade":"sound","cracks":[],"material":"round_brick","thickness":45}}],[{"side":"east","meter":1},{"seen":{"grade":"sound","cracks":[],"material":"round_brick","thickness":45}}],[{"side":"east","meter":2},{"seen":{"grade":"sound","cracks":[],"material":"round_brick","thickness":45}}],[{"side":"east","meter":3},{"seen":{"grade":"sound","cracks":[],"material":"round_brick","thickness":45}}],[{"side":"east","meter":4},{"seen":{"grade":"sound","cracks":[],"material":"round_brick","thickness":45}}],[{"side":"east","meter":5},{"seen":{"grade":"sound","cracks":[],"material":"round_brick","thickness":45}}],[{"side":"south","meter":0},{"seen":{"grade":"sound","cracks":[],"material":"round_brick","thickness":45}}],[{"side":"south","meter":1},{"seen":{"grade":"sound","cracks":[],"material":"round_brick","thickness":45}}],[{"side":"south","meter":2},{"seen":{"grade":"sound","cracks":[],"material":"round_brick","thickness":45}}],[{"side":"south","meter":3},{"seen":{"grade":"sound","cracks":[],"material":"round_brick","thickness":45}}],[{"side":"south","meter":4},{"seen":{"grade":"sound","cracks":[],"material":"round_brick","thickness":45}}],[{"side":"south","meter":5},{"seen":{"grade":"sound","cracks":[],"material":"round_brick","thickness":45}}],[{"side":"south","meter":6},{"seen":{"grade":"sound","cracks":[],"material":"round_brick","thickness":45}}],[{"side":"south","meter":7},{"seen":{"grade":"sound","cracks":[],"material":"round_brick","thickness":45}}],[{"side":"south","meter":8},{"seen":{"grade":"sound","cracks":[],"material":"round_brick","thickness":45}}],[{"side":"south","meter":9},{"seen":{"grade":"sound","cracks":[],"material":"round_brick","thickness":45}}],[{"side":"south","meter":10},{"seen":{"grade":"sound","cracks":[],"material":"round_brick","thickness":45}}],[{"side":"north","meter":0},{"seen":{"grade":"sound","cracks":[],"material":"round_brick","thickness":45}}],[{"side":"north","meter":1},{"seen":{"grade":"sound","cracks":[],"material":"round_brick","thickness":45}}],[{"side":"north","meter":2},{"seen":{"grade":"sound","cracks":[],"material":"round_brick","thickness":45}}],[{"side":"north","meter":3},{"seen":{"grade":"sound","cracks":[],"material":"round_brick","thickness":45}}],[{"side":"north","meter":4},{"seen":{"grade":"sound","cracks":[],"material":"round_brick","thickness":45}}],[{"side":"north","meter":5},{"seen":{"grade":"sound","cracks":[],"material":"round_brick","thickness":45}}],[{"side":"north","meter":6},{"seen":{"grade":"sound","cracks":[],"material":"round_brick","thickness":45}}],[{"side":"north","meter":7},{"seen":{"grade":"sound","cracks":[],"material":"round_brick","thickness":45}}],[{"side":"north","meter":8},{"seen":{"grade":"sound","cracks":[],"material":"round_brick","thickness":45}}],[{"side":"north","meter":9},{"seen":{"grade":"sound","cracks":[],"material":"round_brick","thickness":45}}],[{"side":"north","meter":10},{"seen":{"grade":"sound","cracks":[],"material":"round_brick","thickness":45}}]]}},"remarks":""}],[3,{"id":3,"name":"Cissé","outline":{"x":21,"y":0,"width":11,"depth":8},"use":{"house":{"height":3.6,"slope":"south","spouts":[[{"side":"south","meter":9},"clear"]],"meters":[[{"side":"west","meter":0},{"seen":{"grade":"sound","cracks":[],"material":"round_brick","thickness":45}}],[{"side":"west","meter":1},{"seen":{"grade":"sound","cracks":[],"material":"round_brick","thickness":45}}],[{"side":"west","meter":2},{"seen":{"grade":"sound","cracks":[],"material":"round_brick","thickness":45}}],[{"side":"west","meter":3},{"seen":{"grade":"sound","cracks":[],"material":"round_brick","thickness":45}}],[{"side":"west","meter":4},{"seen":{"grade":"sound","cracks":[],"material":"round_brick","thickness":45}}],[{"side":"west","meter":5},{"seen":{"grade":"sound","cracks":[],"material":"round_brick","thickness":45}}],[{"side":"west","meter":6},{"seen":{"grade":"sound","cracks":[],"material":"round_brick","thickness":45}}],[{"side":"west","meter":7},{"seen":{"grade":"sound","cracks":[],"material":"round_brick","thickness":45}}],[{"side":"south","meter":0},{"seen":{"grade":"sound","cracks":[],"material":"round_brick","thickness":45}}],[{"side":"south","meter":1},{"seen":{"grade":"sound","cracks":[],"material":"round_brick","thickness":45}}],[{"side":"south","meter":2},{"seen":{"grade":"sound","cracks":[],"material":"round_brick","thickness":45}}],[{"side":"south","meter":3},{"seen":{"grade":"sound","cracks":[],"material":"round_brick","thickness":45}}],[{"side":"south","meter":4},{"seen":{"grade":"sound","cracks":[],"material":"round_brick","thickness":45}}],[{"side":"south","meter":5},{"seen":{"grade":"sound","cracks":[],"material":"round_brick","thickness":45}}],[{"side":"south","meter":6},{"seen":{"grade":"sound","cracks":[],"material":"round_brick","thickness":45}}],[{"side":"south","meter":7},{"seen":{"grade":"sound","cracks":[],"material":"round_brick","thickness":45}}],[{"side":"south","meter":8},{"seen":{"grade":"sound","cracks":[],"material":"round_brick","thickness":45}}],[{"side":"south","meter":9},{"seen":{"grade":"sound","cracks":[],"material":"round_brick","thickness":45}}],[{"side":"south","meter":10},{"seen":{"grade":"sound","cracks":[],"material":"round_brick","thickness":45}}],[{"side":"north","meter":0},{"seen":{"grade":"sound","cracks":[],"material":"round_brick","thickness":45}}],[{"side":"north","meter":1},{"seen":{"grade":"sound","cracks":[],"material":"round_brick","thickness":45}}],[{"side":"north","meter":2},{"seen":{"grade":"sound","cracks":[],"material":"round_brick","thickness":45}}],[{"side":"north","meter":3},{"seen":{"grade":"sound","cracks":[],"material":"round_brick","thickness":45}}],[{"side":"north","meter":4},{"seen":{"grade":"sound","cracks":[],"material":"round_brick","thickness":45}}],[{"side":"north","meter":5},{"seen":{"grade":"sound","cracks":[],"material":"round_brick","thickness":45}}],[{"side":"north","meter":6},{"seen":{"grade":"sound","cracks":[],"material":"round_brick","thickness":45}}],[{"side":"north","meter":7},{"seen":{"grade":"sound","cracks":[],"material":"round_brick","thickness":45}}],[{"side":"north","meter":8},{"seen":{"grade":"sound","cracks":[],"material":"round_brick","thickness":45}}],[{"side":"north","meter":9},{"seen":{"grade":"sound","cracks":[],"material":"round_brick","thickness":45}}],[{"side":"north","meter":10},{"seen":{"grade":"sound","cracks":[],"material":"round_brick","thickness":45}}],[{"side":"east","meter":0},{"seen":{"grade":"worn","cracks":[],"material":"round_brick","thickness":45}}],[{"side":"east","meter":1},{"seen":{"grade":"worn","cracks":[],"material":"round_brick","thickness":45}}],[{"side":"east","meter":2},{"seen":{"grade":"worn","cracks":[],"material":"round_brick","thickness":45}}],[{"side":"east","meter":3},{"seen":{"grade":"worn","cracks":[],"material":"round_brick","thickness":45}}],[{"side":"east","meter":4},{"seen":{"grade":"worn","cracks":[],"material":"round_brick","thickness":45}}],[{"side":"east","meter":5},{"seen":{"grade":"worn","cracks":[],"material":"round_brick","thickness":45}}],[{"side":"east","meter":6},{"seen":{"grade":"worn","cracks":[],"material":"round_brick","thickness":45}}],[{"side":"east","meter":7},{"seen":{"grade":"worn","cracks":[],"material":"round_brick","thickness":45}}]]}},"remarks":""}],[4,{"id":4,"name":"Nientao","outline":{"x":10,"y":6,"width":11,"depth":8},"use":{"house":{"height":5.6,"slope":"south","spouts":[[{"side":"south","meter":8},"clear"]],"meters":[[{"side":"west","meter":0},{"seen":{"grade":"sound","cracks":[],"material":"round_brick","thickness":45}}],[{"side":"west","meter":1},{"seen":{"grade":"sound","cracks":[],"material":"round_brick","thickness":45}}],[{"side":"west","meter":2},{"seen":{"grade":"sound","cracks":[],"material":"round_brick","thickness":45}}],[{"side":"north","meter":0},{"seen":{"grade":"sound","cracks":[],"material":"round_brick","thickness":45}}],[{"side":"north","meter":1},{"seen":{"grade":"sound","cracks":[],"material":"round_brick","thickness":45}}],[{"side":"north","meter":2},{"seen":{"grade":"sound","cracks":[],"material":"round_brick","thickness":45}}],[{"side":"north","meter":3},{"seen":{"grade":"sound","cracks":[],"material":"round_brick","thickness":45}}],[{"side":"north","meter":4},{"seen":{"grade":"sound","cracks":[],"material":"round_brick","thickness":45}}],[{"side":"north","meter":5},{"seen":{"grade":"sound","cracks":[],"material":"round_brick","thickness":45}}],[{"side":"north","meter":6},{"seen":{"grade":"sound","cracks":[],"material":"round_brick","thickness":45}}],[{"side":"north","meter":7},{"seen":{"grade":"sound","cracks":[],"material":"round_brick","thickness":45}}],[{"side":"north","meter":8},{"seen":{"grade":"sound","cracks":[],"material":"round_brick","thickness":45}}],[{"side":"north","meter":9},{"seen":{"grade":"sound","cracks":[],"material":"round_brick","thickness":45}}],[{"side":"north","meter":10},{"seen":{"grade":"sound","cracks":[],"material":"round_brick","thickness":45}}],[{"side":"east","meter":0},{"unseen":"no_entry"}],[{"side":"east","meter":1},{"unseen":"no_entry"}],[{"side":"east","meter":2},{"unseen":"no_entry"}],[{"side":"east","meter":3},{"unseen":"no_entry"}],[{"side":"east","meter":4},{"unseen":"no_entry"}],[{"side":"east","meter":5},{"unseen":"no_entry"}],[{"side":"east","meter":6},{"unseen":"no_entry"}],[{"side":"east","meter":7},{"unseen":"no_entry"}],[{"side":"south","meter":0},{"seen":{"grade":"sound","cracks":[],"material":"round_brick","thickness":45}}],[{"side":"south","meter":1},{"seen":{"grade":"sound","cracks":[],"material":"round_brick","thickness":45}}],[{"side":"south","meter":2},{"seen":{"grade":"sound","cracks":[],"material":"round_brick","thickness":45}}],[{"side":"south","meter":3},{"seen":{"grade":"sound","cracks":[],"material":"round_brick","thickness":45}}],[{"side":"south","meter":4},{"seen":{"grade":"sound","cracks":[],"material":"round_brick","thickness":45}}],[{"side":"south","meter":5},{"seen":{"grade":"sound","cracks":[],"material":"round_brick","thickness":45}}],[{"side":"south","meter":6},{"seen":{"grade":"sound","cracks":[],"material":"round_brick","thickness":45}}],[{"side":"south","meter":7},{"seen":{"grade":"sound","cracks":[],"material":"round_brick","thickness":45}}],[{"side":"south","meter":8},{"seen":{"grade":"sound","cracks":[],"material":"round_brick","thickness":45}}],[{"side":"south","meter":9},{"seen":{"grade":"sound","cracks":[],"material":"round_brick","thickness":45}}],[{"side":"south","meter":10},{"seen":{"grade":"sound","cracks":[],"material":"round_brick","thickness":45}}],[{"side":"west","meter":3},{"seen":{"grade":"sound","cracks":[],"material":"round_brick","thickness":45}}],[{"side":"west","meter":4},{"seen":{"grade":"sound","cracks":[],"material":"round_brick","thickness":45}}],[{"side":"west","meter":5},{"seen":{"grade":"sound","cracks":[],"material":"round_brick","thickness":45}}],[{"side":"west","meter":6},{"seen":{"grade":"sound","cracks":[],"material":"round_brick","thickness":45}}],[{"side":"west","meter":7},{"seen":{"grade":"sound","cracks":[],"material":"round_brick","thickness":45}}]]}},"remarks":"The east rooms are locked until market day."}],[5,{"id":5,"name":"Diarra","outline":{"x":21,"y":8,"width":6,"depth":7},"use":{"house":{"height":3.0,"slope":"east","spouts":[[{"side":"east","meter":5},"clear"]],"meters":[[{"side":"north","meter":0},{"seen":{"grade":"sound","cracks":[],"material":"round_brick","thickness":45}}],[{"side":"north","meter":1},{"seen":{"grade":"sound","cracks":[],"material":"round_brick","thickness":45}}],[{"side":"north","meter":2},{"seen":{"grade":"sound","cracks":[],"material":"round_brick","thickness":45}}],[{"side":"north","meter":3},{"seen":{"grade":"sound","cracks":[],"material":"round_brick","thickness":45}}],[{"side":"north","meter":4},{"seen":{"grade":"sound","cracks":[],"material":"round_brick","thickness":45}}],[{"side":"north","meter":5},{"seen":{"grade":"sound","cracks":[],"material":"round_brick","thickness":45}}],[{"side":"west","meter":0},{"seen":{"grade":"sound","cracks":[],"material":"round_brick","thickness":45}}],[{"side":"west","meter":1},{"seen":{"grade":"sound","cracks":[],"material":"round_brick","thickness":45}}],[{"side":"west","meter":2},{"seen":{"grade":"sound","cracks":[],"material":"round_brick","thickness":45}}],[{"side":"west","meter":3},{"seen":{"grade":"sound","cracks":[],"material":"round_brick","thickness":45}}],[{"side":"west","meter":4},{"seen":{"grade":"sound","cracks":[],"material":"round_brick","thickness":45}}],[{"side":"west","meter":5},{"seen":{"grade":"sound","cracks":[],"material":"round_brick","thickness":45}}],[{"side":"west","meter":6},{"seen":{"grade":"sound","cracks":[],"material":"round_brick","thickness":45}}],[{"side":"south","meter":0},{"seen":{"grade":"sound","cracks":[],"material":"round_brick","thickness":45}}],[{"side":"south","meter":1},{"seen":{"grade":"sound","cracks":[],"material":"round_brick","thickness":45}}],[{"side":"south","meter":2},{"seen":{"grade":"sound","cracks":[],"material":"round_brick","thickness":45}}],[{"side":"south","meter":3},{"seen":{"grade":"sound","cracks":[],"material":"round_brick","thickness":45}}],[{"side":"south","meter":4},{"seen":{"grade":"sound","cracks":[],"material":"round_brick","thickness":45}}],[{"side":"south","meter":5},{"seen":{"grade":"sound","cracks":[],"material":"round_brick","thickness":45}}],[{"side":"east","meter":0},{"seen":{"grade":"worn","cracks":[],"material":"round_brick","thickness":45}}],[{"side":"east","meter":1},{"seen":{"grade":"worn","cracks":[],"material":"round_brick","thickness":45}}],[{"side":"east","meter":2},{"seen":{"grade":"worn","cracks":[],"material":"round_brick","thickness":45}}],[{"side":"east","meter":3},{"seen":{"grade":"worn","cracks":[],"material":"round_brick","thickness":45}}],[{"side":"east","meter":4},{"seen":{"grade":"worn","cracks":[],"material":"round_brick","thickness":45}}],[{"side":"east","meter":5},{"seen":{"grade":"worn","cracks":[],"material":"round_brick","thickness":45}}],[{"side":"east","meter":6},{"seen":{"grade":"worn","cracks":[],"material":"round_brick","thickness":45}}]]}},"remarks":""}],[6,{"id":6,"name":"Traoré","outline":{"x":0,"y":14,"width":12,"depth":8},"use":{"house":{"height":3.0,"slope":"south","spouts":[[{"side":"south","meter":3},"broken"]],"meters":[[{"side":"north","meter":10},{"seen":{"grade":"sound","cracks":[],"material":"round_brick","thickness":45}}],[{"side":"north","meter":11},{"seen":{"grade":"sound","cracks":[],"material":"round_brick","thickness":45}}],[{"side":"east","meter":0},{"seen":{"grade":"sound","cracks":[],"material":"round_brick","thickness":45}}],[{"side":"east","meter":1},{"seen":{"grade":"sound","cracks":[],"material":"round_brick","thickness":45}}],[{"side":"east","meter":2},{"seen":{"grade":"sound","cracks":[],"material":"round_brick","thickness":45}}],[{"side":"east","meter":3},{"seen":{"grade":"sound","cracks":[],"material":"round_brick","thickness":45}}],[{"side":"east","meter":4},{"seen":{"grade":"sound","cracks":[],"material":"round_brick","thickness":45}}],[{"side":"east","meter":5},{"seen":{"grade":"sound","cracks":[],"material":"round_brick","thickness":45}}],[{"side":"east","meter":6},{"seen":{"grade":"sound","cracks":[],"material":"round_brick","thickness":45}}],[{"side":"east","meter":7},{"seen":{"grade":"sound","cracks":[],"material":"round_brick","thickness":45}}],[{"side":"north","meter":0},{"seen":{"grade":"sound","cracks":[],"material":"round_brick","thickness":45}}],[{"side":"north","meter":1},{"seen":{"grade":"sound","cracks":[],"material":"round_brick","thickness":45}}],[{"side":"north","meter":2},{"seen":{"grade":"sound","cracks":[],"material":"round_brick","thickness":45}}],[{"side":"north","meter":3},{"seen":{"grade":"sound","cracks":[],"material":"round_brick","thickness":45}}],[{"side":"north","meter":4},{"seen":{"grade":"sound","cracks":[],"material":"round_brick","thickness":45}}],[{"side":"north","meter":5},{"seen":{"grade":"sound","cracks":[],"material":"round_brick","thickness":45}}],[{"side":"north","meter":6},{"seen":{"grade":"sound","cracks":[],"material":"round_brick","thickness":45}}],[{"side":"north","meter":7},{"seen":{"grade":"sound","cracks":[],"material":"round_brick","thickness":45}}],[{"side":"north","meter":8},{"seen":{"grade":"sound","cracks":[],"material":"round_brick","thickness":45}}],[{"side":"north","meter":9},{"seen":{"grade":"sound","cracks":[],"material":"round_brick","thickness":45}}],[{"side":"south","meter":0},{"seen":{"grade":"damaged","cracks":[],"material":"round_brick","thickness":45}}],[{"side":"south","meter":1},{"seen":{"grade":"damaged","cracks":[],"material":"round_brick","thickness":45}}],[{"side":"south","meter":2},{"seen":{"grade":"damaged","cracks":[],"material":"round_brick","thickness":45}}],[{"side":"south","meter":3},{"seen":{"grade":"damaged","cracks":[],"material":"round_brick","thickness":45}}],[{"side":"south","meter":4},{"seen":{"grade":"damaged","cracks":[{"meter":4,"width":"open","course":"vertical"}],"material":"round_brick","thickness":45}}],[{"side":"south","meter":5},{"seen":{"grade":"damaged","cracks":[],"material":"round_brick","thickness":45}}],[{"side":"south","meter":6},{"seen":{"grade":"damaged","cracks":[],"material":"round_brick","thickness":45}}],[{"side":"south","meter":7},{"seen":{"grade":"damaged","cracks":[],"material":"round_brick","thickness":45}}],[{"side":"south","meter":8},{"seen":{"grade":"damaged","cracks":[],"material":"round_brick","thickness":45}}],[{"side":"south","meter":9},{"seen":{"grade":"damaged","cracks":[],"material":"round_brick","thickness":45}}],[{"side":"south","meter":10},{"seen":{"grade":"damaged","cracks":[],"material":"round_brick","thickness":45}}],[{"side":"south","meter":11},{"seen":{"grade":"damaged","cracks":[],"material":"round_brick","thickness":45}}],[{"side":"west","meter":0},{"seen":{"grade":"sound","cracks":[],"material":"round_brick","thickness":45}}],[{"side":"west","meter":1},{"seen":{"grade":"sound","cracks":[],"material":"round_brick","thickness":45}}],[{"side":"west","meter":2},{"seen":{"grade":"sound","cracks":[],"material":"round_brick","thickness":45}}],[{"side":"west","meter":3},{"seen":{"grade":"sound","cracks":[],"material":"round_brick","thickness":45}}],[{"side":"west","meter":4},{"seen":{"grade":"sound","cracks":[],"material":"round_brick","thickness":45}}],[{"side":"west","meter":5},{"seen":{"grade":"sound","cracks":[],"material":"round_brick","thickness":45}}],[{"side":"west","meter":6},{"seen":{"grade":"sound","cracks":[],"material":"round_brick","thickness":45}}],[{"side":"west","meter":7},{"seen":{"grade":"sound","cracks":[],"material":"round_brick","thickness":45}}]]}},"remarks":""}],[7,{"id":7,"name":"Kontao","outline":{"x":12,"y":14,"width":9,"depth":8},"use":{"house":{"height":4.0,"slope":"west","spouts":[[{"side":"west","meter":5},"clear"]],"meters":[[{"side":"north","meter":0},{"seen":{"grade":"sound","cracks":[],"material":"round_brick","thickness":45}}],[{"side":"north","meter":1},{"seen":{"grade":"sound","cracks":[],"material":"round_brick","thickness":45}}],[{"side":"north","meter":2},{"seen":{"grade":"sound","cracks":[],"material":"round_brick","thickness":45}}],[{"side":"north","meter":3},{"seen":{"grade":"sound","cracks":[],"material":"round_brick","thickness":45}}],[{"side":"north","meter":4},{"seen":{"grade":"sound","cracks":[],"material":"round_brick","thickness":45}}],[{"side":"north","meter":5},{"seen":{"grade":"sound","cracks":[],"material":"round_brick","thickness":45}}],[{"side":"north","meter":6},{"seen":{"grade":"sound","cracks":[],"material":"round_brick","thickness":45}}],[{"side":"north","meter":7},{"seen":{"grade":"sound","cracks":[],"material":"round_brick","thickness":45}}],[{"side":"north","meter":8},{"seen":{"grade":"sound","cracks":[],"material":"round_brick","thickness":45}}],[{"side":"east","meter":0},{"seen":{"grade":"sound","cracks":[],"material":"round_brick","thickness":45}}],[{"side":"west","meter":0},{"seen":{"grade":"worn","cracks":[],"material":"molded_brick","thickness":45}}],[{"side":"west","meter":1},{"seen":{"grade":"worn","cracks":[],"material":"molded_brick","thickness":45}}],[{"side":"west","meter":2},{"seen":{"grade":"worn","cracks":[],"material":"molded_brick","thickness":45}}],[{"side":"west","meter":3},{"seen":{"grade":"worn","cracks":[],"material":"molded_brick","thickness":45}}],[{"side":"west","meter":4},{"seen":{"grade":"worn","cracks":[],"material":"molded_brick","thickness":45}}],[{"side":"west","meter":5},{"seen":{"grade":"worn","cracks":[],"material":"molded_brick","thickness":45}}],[{"side":"west","meter":6},{"seen":{"grade":"worn","cracks":[],"material":"molded_brick","thickness":45}}],[{"side":"west","meter":7},{"seen":{"grade":"worn","cracks":[],"material":"molded_brick","thickness":45}}],[{"side":"east","meter":1},{"seen":{"grade":"sound","cracks":[],"material":"round_brick","thickness":45}}],[{"side":"east","meter":2},{"seen":{"grade":"sound","cracks":[],"material":"round_brick","thickness":45}}],[{"side":"east","meter":3},{"seen":{"grade":"sound","cracks":[],"material":"round_brick","thickness":45}}],[{"side":"east","meter":4},{"seen":{"grade":"sound","cracks":[],"material":"round_brick","thickness":45}}],[{"side":"east","meter":5},{"seen":{"grade":"sound","cracks":[],"material":"round_brick","thickness":45}}],[{"side":"east","meter":6},{"seen":{"grade":"sound","cracks":[],"material":"round_brick","thickness":45}}],[{"side":"east","meter":7},{"seen":{"grade":"sound","cracks":[],"material":"round_brick","thickness":45}}],[{"side":"south","meter":0},{"seen":{"grade":"sound","cracks":[],"material":"round_brick","thickness":45}}],[{"side":"south","meter":1},{"seen":{"grade":"sound","cracks":[],"material":"round_brick","thickness":45}}],[{"side":"south","meter":2},{"seen":{"grade":"sound","cracks":[],"material":"round_brick","thickness":45}}],[{"side":"south","meter":3},{"seen":{"grade":"sound","cracks":[],"material":"round_brick","thickness":45}}],[{"side":"south","meter":4},{"seen":{"grade":"sound","cracks":[],"material":"round_brick","thickness":45}}],[{"side":"south","meter":5},{"seen":{"grade":"sound","cracks":[],"material":"round_brick","thickness":45}}],[{"side":"south","meter":6},{"seen":{"grade":"sound","cracks":[],"material":"round_brick","thickness":45}}],[{"side":"south","meter":7},{"seen":{"grade":"sound","cracks":[],"material":"round_brick","thickness":45}}],[{"side":"south","meter":8},{"seen":{"grade":"sound","cracks":[],"material":"round_brick","thickness":45}}]]}},"remarks":""}],[8,{"id":8,"name":"Tapo","outline":{"x":21,"y":15,"width":11,"depth":7},"use":{"house":{"height":3.4,"slope":"south","spouts":[[{"side":"south","meter":7},"clear"]],"meters":[[{"side":"north","meter":0},{"seen":{"grade":"sound","cracks":[],"material":"round_brick","thickness":45}}],[{"side":"north","meter":1},{"seen":{"grade":"sound","cracks":[],"material":"round_brick","thickness":45}}],[{"side":"north","meter":2},{"seen":{"grade":"sound","cracks":[],"material":"round_brick","thickness":45}}],[{"side":"north","meter":3},{"seen":{"grade":"sound","cracks":[],"material":"round_brick","thickness":45}}],[{"side":"north","meter":4},{"seen":{"grade":"sound","cracks":[],"material":"round_brick","thickness":45}}],[{"side":"north","meter":5},{"seen":{"grade":"sound","cracks":[],"material":"round_brick","thickness":45}}],[{"side":"west","meter":0},{"seen":{"grade":"sound","cracks":[],"material":"round_brick","thickness":45}}],[{"side":"west","meter":1},{"seen":{"grade":"sound","cracks":[],"material":"round_brick","thickness":45}}],[{"side":"west","meter":2},{"seen":{"grade":"sound","cracks":[],"material":"round_brick","thickness":45}}],[{"side":"west","meter":3},{"seen":{"grade":"sound","cracks":[],"material":"round_brick","thickness":45}}],[{"side":"west","meter":4},{"seen":{"grade":"sound","cracks":[],"material":"round_brick","thickness":45}}],[{"side":"west","meter":5},{"seen":{"grade":"sound","cracks":[],"material":"round_brick","thickness":45}}],[{"side":"west","meter":6},{"seen":{"grade":"sound","cracks":[],"material":"round_brick","thickness":45}}],[{"side":"north","meter":6},{"seen":{"grade":"damaged","cracks":[],"material":"round_brick","thickness":45}}],[{"side":"north","meter":7},{"seen":{"grade":"damaged","cracks":[],"material":"round_brick","thickness":45}}],[{"side":"north","meter":8},{"seen":{"grade":"damaged","cracks":[{"meter":8,"width":"hairline","course":"horizontal"}],"material":"round_brick","thickness":45}}],[{"side":"north","meter":9},{"seen":{"grade":"damaged","cracks":[],"material":"round_brick","thickness":45}}],[{"side":"north","meter":10},{"seen":{"grade":"damaged","cracks":[],"material":"round_brick","thickness":45}}],[{"side":"south","meter":0},{"seen":{"grade":"sound","cracks":[],"material":"round_brick","thickness":45}}],[{"side":"south","meter":1},{"seen":{"grade":"sound","cracks":[],"material":"round_brick","thickness":45}}],[{"side":"south","meter":2},{"seen":{"grade":"sound","cracks":[],"material":"round_brick","thickness":45}}],[{"side":"south","meter":3},{"seen":{"grade":"sound","cracks":[],"material":"round_brick","thickness":45}}],[{"side":"south","meter":4},{"seen":{"grade":"sound","cracks":[],"material":"round_brick","thickness":45}}],[{"side":"south","meter":5},{"seen":{"grade":"sound","cracks":[],"material":"round_brick","thickness":45}}],[{"side":"south","meter":6},{"seen":{"grade":"sound","cracks":[],"material":"round_brick","thickness":45}}],[{"side":"south","meter":7},{"seen":{"grade":"sound","cracks":[],"material":"round_brick","thickness":45}}],[{"side":"south","meter":8},{"seen":{"grade":"sound","cracks":[],"material":"round_brick","thickness":45}}],[{"side":"south","meter":9},{"seen":{"grade":"sound","cracks":[],"material":"round_brick","thickness":45}}],[{"side":"south","meter":10},{"seen":{"grade":"sound","cracks":[],"material":"round_brick","thickness":45}}],[{"side":"east","meter":0},{"seen":{"grade":"sound","cracks":[],"material":"round_brick","thickness":45}}],[{"side":"east","meter":1},{"seen":{"grade":"sound","cracks":[],"material":"round_brick","thickness":45}}],[{"side":"east","meter":2},{"seen":{"grade":"sound","cracks":[],"material":"round_brick","thickness":45}}],[{"side":"east","meter":3},{"seen":{"grade":"sound","cracks":[],"material":"round_brick","thickness":45}}],[{"side":"east","meter":4},{"seen":{"grade":"sound","cracks":[],"material":"round_brick","thickness":45}}],[{"side":"east","meter":5},{"seen":{"grade":"sound","cracks":[],"material":"round_brick","thickness":45}}],[{"side":"east","meter":6},{"seen":{"grade":"sound","cracks":[],"material":"round_brick","thickness":45}}]]}},"remarks":""}],[9,{"id":9,"name":"Well court","outline":{"x":0,"y":9,"width":10,"depth":5},"use":{"courtyard":true},"remarks":""}],[10,{"id":10,"name":"Goat yard","outline":{"x":27,"y":8,"width":5,"depth":7},"use":{"courtyard":false},"remarks":""}],[11,{"id":11,"name":"Mosque Street","outline":{"x":-3,"y":-4,"width":38,"depth":4},"use":"street","remarks":""}],[12,{"id":12,"name":"Market Street","outline":{"x":-3,"y":22,"width":38,"depth":4},"use":"street","remarks":""}],[13,{"id":13,"name":"Potters' Lane","outline":{"x":-3,"y":0,"width":3,"depth":22},"use":"street","remarks":""}],[14,{"id":14,"name":"River Lane","outline":{"x":32,"y":0,"width":3,"depth":22},"use":"street","remarks":""}]],"back_to_back":[{"low":7,"high":8}],"confirmed":[[{"low":1,"high":2},[{"seen":{"grade":"worn","cracks":[{"meter":1,"width":"hairline","course":"vertical"}],"material":"round_brick","thickness":45}},{"seen":{"grade":"failing","cracks":[{"meter":1,"width":"hairline","course":"vertical"},{"meter":4,"width":"gaping","course":"diagonal"}],"material":"round_brick","thickness":45}}]],[{"low":6,"high":7},[{"seen":{"grade":"sound","cracks":[],"material":"round_brick","thickness":45}},{"seen":{"grade":"worn","cracks":[],"material":"molded_brick","thickness":45}}]]],"confirmed_in_part":[[{"low":1,"high":2},[]],[{"low":6,"high":7},[]]],"next_id":15}