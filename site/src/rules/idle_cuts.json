{"kerf":3,"currency":"pound","materials":[[1,{"name":"birch ply","thickness":18.0,"form":"sheet","extent":{"length":2440,"width":1220},"price":96.00,"tone":"birch"}],[2,{"name":"MDF","thickness":18.0,"form":"sheet","extent":{"length":2440,"width":1220},"price":40.00,"tone":"birch"}],[5,{"name":"oak","thickness":20.0,"form":"board","extent":{"length":2400,"width":150},"price":38.00,"tone":"oak"}],[6,{"name":"walnut","thickness":20.0,"form":"board","extent":{"length":2000,"width":150},"price":60.00,"tone":"oak"}]],"kitchens":[[3,{"name":"Mill"}],[4,{"name":"Forge"}]],"parts":[[7,{"kitchen":3,"name":"Door","material":1,"extent":{"length":950,"width":650},"grain":"along","quantity":8}],[8,{"kitchen":3,"name":"Shelf","material":1,"extent":{"length":1450,"width":400},"grain":"along","quantity":4}],[9,{"kitchen":3,"name":"Rail","material":5,"extent":{"length":700,"width":70},"grain":"along","quantity":2}]],"offcuts":[[1,{"material":1,"extent":{"length":1600,"width":600},"note":"","pile":"queue"}],[2,{"material":5,"extent":{"length":1600,"width":100},"note":"","pile":"queue"}],[3,{"material":1,"extent":{"length":950,"width":567},"note":"Left from sheet 4 of Mill","pile":"queue"}],[4,{"material":1,"extent":{"length":534,"width":650},"note":"Left from sheet 4 of Mill","pile":"queue"}],[5,{"material":1,"extent":{"length":1450,"width":400},"note":"Left from sheet 4 of Mill","pile":"queue"}]],"reservations":[[1,{"kitchen":3,"layout":{"board":{"length":1600,"width":600},"kerf":3,"cuts":[{"panel":{"left":0,"top":0,"right":1600,"bottom":600},"direction":"rip","at":400},{"panel":{"left":0,"top":0,"right":1600,"bottom":400},"direction":"crosscut","at":1450}],"placements":[{"piece":{"part":8,"extent":{"length":1450,"width":400},"grain":"along"},"rect":{"left":0,"top":0,"right":1450,"bottom":400}}],"spares":[{"left":0,"top":403,"right":1600,"bottom":600},{"left":1453,"top":0,"right":1600,"bottom":400}]},"made_at":10}],[2,{"kitchen":3,"layout":{"board":{"length":1600,"width":100},"kerf":3,"cuts":[{"panel":{"left":0,"top":0,"right":1600,"bottom":100},"direction":"crosscut","at":700},{"panel":{"left":0,"top":0,"right":700,"bottom":100},"direction":"rip","at":70},{"panel":{"left":703,"top":0,"right":1600,"bottom":100},"direction":"rip","at":70},{"panel":{"left":703,"top":0,"right":1600,"bottom":70},"direction":"crosscut","at":1403}],"placements":[{"piece":{"part":9,"extent":{"length":700,"width":70},"grain":"along"},"rect":{"left":703,"top":0,"right":1403,"bottom":70}}],"spares":[{"left":0,"top":73,"right":700,"bottom":100},{"left":703,"top":73,"right":1600,"bottom":100},{"left":1406,"top":0,"right":1600,"bottom":70},{"left":0,"top":0,"right":700,"bottom":70}]},"made_at":10}]],"sawn":[{"kitchen":3,"material_id":1,"material":{"name":"birch ply","thickness":18.0,"form":"sheet","extent":{"length":2440,"width":1220},"price":96.00,"tone":"birch"},"source":{"new":4},"layout":{"board":{"length":2440,"width":1220},"kerf":3,"cuts":[{"panel":{"left":0,"top":0,"right":2440,"bottom":1220},"direction":"crosscut","at":950},{"panel":{"left":0,"top":0,"right":950,"bottom":1220},"direction":"rip","at":650},{"panel":{"left":953,"top":0,"right":2440,"bottom":1220},"direction":"rip","at":650},{"panel":{"left":953,"top":0,"right":2440,"bottom":650},"direction":"crosscut","at":1903},{"panel":{"left":953,"top":653,"right":2440,"bottom":1220},"direction":"rip","at":1053},{"panel":{"left":953,"top":653,"right":2440,"bottom":1053},"direction":"crosscut","at":2403}],"placements":[{"piece":{"part":7,"extent":{"length":950,"width":650},"grain":"along"},"rect":{"left":0,"top":0,"right":950,"bottom":650}},{"piece":{"part":7,"extent":{"length":950,"width":650},"grain":"along"},"rect":{"left":953,"top":0,"right":1903,"bottom":650}}],"spares":[{"left":0,"top":653,"right":950,"bottom":1220},{"left":1906,"top":0,"right":2440,"bottom":650},{"left":953,"top":1056,"right":2440,"bottom":1220},{"left":2406,"top":653,"right":2440,"bottom":1053},{"left":953,"top":653,"right":2403,"bottom":1053}]}}],"printouts":[[[3,1],{"made_at":11,"purchase":{"board":{"length":2440,"width":1220},"kerf":3,"sheets":[{"board":{"length":2440,"width":1220},"kerf":3,"cuts":[{"panel":{"left":0,"top":0,"right":2440,"bottom":1220},"direction":"crosscut","at":950},{"panel":{"left":0,"top":0,"right":950,"bottom":1220},"direction":"rip","at":650},{"panel":{"left":953,"top":0,"right":2440,"bottom":1220},"direction":"rip","at":650},{"panel":{"left":953,"top":0,"right":2440,"bottom":650},"direction":"crosscut","at":1903},{"panel":{"left":953,"top":653,"right":2440,"bottom":1220},"direction":"rip","at":1053},{"panel":{"left":953,"top":653,"right":2440,"bottom":1053},"direction":"crosscut","at":2403}],"placements":[{"piece":{"part":7,"extent":{"length":950,"width":650},"grain":"along"},"rect":{"left":0,"top":0,"right":950,"bottom":650}},{"piece":{"part":7,"extent":{"length":950,"width":650},"grain":"along"},"rect":{"left":953,"top":0,"right":1903,"bottom":650}},{"piece":{"part":8,"extent":{"length":1450,"width":400},"grain":"along"},"rect":{"left":953,"top":653,"right":2403,"bottom":1053}}],"spares":[{"left":0,"top":653,"right":950,"bottom":1220},{"left":1906,"top":0,"right":2440,"bottom":650},{"left":953,"top":1056,"right":2440,"bottom":1220},{"left":2406,"top":653,"right":2440,"bottom":1053}]},{"board":{"length":2440,"width":1220},"kerf":3,"cuts":[{"panel":{"left":0,"top":0,"right":2440,"bottom":1220},"direction":"crosscut","at":950},{"panel":{"left":0,"top":0,"right":950,"bottom":1220},"direction":"rip","at":650},{"panel":{"left":953,"top":0,"right":2440,"bottom":1220},"direction":"rip","at":650},{"panel":{"left":953,"top":0,"right":2440,"bottom":650},"direction":"crosscut","at":1903},{"panel":{"left":953,"top":653,"right":2440,"bottom":1220},"direction":"rip","at":1053},{"panel":{"left":953,"top":653,"right":2440,"bottom":1053},"direction":"crosscut","at":2403}],"placements":[{"piece":{"part":7,"extent":{"length":950,"width":650},"grain":"along"},"rect":{"left":0,"top":0,"right":950,"bottom":650}},{"piece":{"part":7,"extent":{"length":950,"width":650},"grain":"along"},"rect":{"left":953,"top":0,"right":1903,"bottom":650}},{"piece":{"part":8,"extent":{"length":1450,"width":400},"grain":"along"},"rect":{"left":953,"top":653,"right":2403,"bottom":1053}}],"spares":[{"left":0,"top":653,"right":950,"bottom":1220},{"left":1906,"top":0,"right":2440,"bottom":650},{"left":953,"top":1056,"right":2440,"bottom":1220},{"left":2406,"top":653,"right":2440,"bottom":1053}]},{"board":{"length":2440,"width":1220},"kerf":3,"cuts":[{"panel":{"left":0,"top":0,"right":2440,"bottom":1220},"direction":"rip","at":400},{"panel":{"left":0,"top":0,"right":2440,"bottom":400},"direction":"crosscut","at":1450},{"panel":{"left":0,"top":403,"right":2440,"bottom":1220},"direction":"rip","at":1053},{"panel":{"left":0,"top":403,"right":2440,"bottom":1053},"direction":"crosscut","at":950},{"panel":{"left":953,"top":403,"right":2440,"bottom":1053},"direction":"crosscut","at":1903}],"placements":[{"piece":{"part":8,"extent":{"length":1450,"width":400},"grain":"along"},"rect":{"left":0,"top":0,"right":1450,"bottom":400}},{"piece":{"part":7,"extent":{"length":950,"width":650},"grain":"along"},"rect":{"left":0,"top":403,"right":950,"bottom":1053}},{"piece":{"part":7,"extent":{"length":950,"width":650},"grain":"along"},"rect":{"left":953,"top":403,"right":1903,"bottom":1053}}],"spares":[{"left":1453,"top":0,"right":2440,"bottom":400},{"left":0,"top":1056,"right":2440,"bottom":1220},{"left":1906,"top":403,"right":2440,"bottom":1053}]}],"oversize":[]},"credits":[{"offcut":1,"sheets":0}],"early":[1]}]],"next_id":11,"next_offcut":6,"is_sample":false}
