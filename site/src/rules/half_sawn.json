{"kerf":3,"currency":"pound","materials":[[1,{"name":"ply","thickness":18.0,"form":"sheet","extent":{"length":2440,"width":1220},"price":96.00,"tone":"birch"}],[2,{"name":"MDF","thickness":18.0,"form":"sheet","extent":{"length":2440,"width":1220},"price":40.00,"tone":"birch"}],[3,{"name":"oak","thickness":20.0,"form":"board","extent":{"length":2400,"width":150},"price":38.00,"tone":"oak"}],[4,{"name":"walnut","thickness":20.0,"form":"board","extent":{"length":2000,"width":150},"price":60.00,"tone":"oak"}],[5,{"name":"ply","thickness":6.0,"form":"sheet","extent":{"length":2440,"width":1220},"price":25.00,"tone":"birch"}]],"kitchens":[[6,{"name":"Mill"}],[7,{"name":"Forge"}]],"parts":[[8,{"kitchen":6,"name":"Panel","material":1,"extent":{"length":1500,"width":1220},"grain":"along","quantity":2}],[9,{"kitchen":6,"name":"Door","material":1,"extent":{"length":900,"width":600},"grain":"along","quantity":4}],[10,{"kitchen":6,"name":"Shelf","material":1,"extent":{"length":1000,"width":400},"grain":"along","quantity":2}]],"offcuts":[[2,{"material":1,"extent":{"length":1050,"width":650},"note":"","pile":"queue"}],[3,{"material":1,"extent":{"length":1050,"width":247},"note":"Left from No. 1","pile":"queue"}]],"reservations":[[2,{"kitchen":6,"layout":{"board":{"length":1050,"width":650},"kerf":3,"cuts":[{"panel":{"left":0,"top":0,"right":1050,"bottom":650},"direction":"rip","at":400},{"panel":{"left":0,"top":0,"right":1050,"bottom":400},"direction":"crosscut","at":1000}],"placements":[{"piece":{"part":10,"extent":{"length":1000,"width":400},"grain":"along"},"rect":{"left":0,"top":0,"right":1000,"bottom":400}}],"spares":[{"left":0,"top":403,"right":1050,"bottom":650},{"left":1003,"top":0,"right":1050,"bottom":400}]},"made_at":11,"from_sheet":2}]],"sawn":[{"kitchen":6,"material_id":1,"material":{"name":"ply","thickness":18.0,"form":"sheet","extent":{"length":2440,"width":1220},"price":96.00,"tone":"birch"},"source":{"new":1},"layout":{"board":{"length":2440,"width":1220},"kerf":3,"cuts":[{"panel":{"left":0,"top":0,"right":2440,"bottom":1220},"direction":"crosscut","at":1500},{"panel":{"left":1503,"top":0,"right":2440,"bottom":1220},"direction":"rip","at":600},{"panel":{"left":1503,"top":0,"right":2440,"bottom":600},"direction":"crosscut","at":2403},{"panel":{"left":1503,"top":603,"right":2440,"bottom":1220},"direction":"crosscut","at":2403},{"panel":{"left":1503,"top":603,"right":2403,"bottom":1220},"direction":"rip","at":1203}],"placements":[{"piece":{"part":8,"extent":{"length":1500,"width":1220},"grain":"along"},"rect":{"left":0,"top":0,"right":1500,"bottom":1220}},{"piece":{"part":9,"extent":{"length":900,"width":600},"grain":"along"},"rect":{"left":1503,"top":0,"right":2403,"bottom":600}},{"piece":{"part":9,"extent":{"length":900,"width":600},"grain":"along"},"rect":{"left":1503,"top":603,"right":2403,"bottom":1203}}],"spares":[{"left":2406,"top":0,"right":2440,"bottom":600},{"left":2406,"top":603,"right":2440,"bottom":1220},{"left":1503,"top":1206,"right":2403,"bottom":1220}]}},{"kitchen":6,"material_id":1,"material":{"name":"ply","thickness":18.0,"form":"sheet","extent":{"length":2440,"width":1220},"price":96.00,"tone":"birch"},"source":{"offcut":1},"layout":{"board":{"length":1050,"width":650},"kerf":3,"cuts":[{"panel":{"left":0,"top":0,"right":1050,"bottom":650},"direction":"rip","at":400},{"panel":{"left":0,"top":0,"right":1050,"bottom":400},"direction":"crosscut","at":1000}],"placements":[{"piece":{"part":10,"extent":{"length":1000,"width":400},"grain":"along"},"rect":{"left":0,"top":0,"right":1000,"bottom":400}}],"spares":[{"left":0,"top":403,"right":1050,"bottom":650},{"left":1003,"top":0,"right":1050,"bottom":400}]}}],"printouts":[[[6,1],{"made_at":13,"purchase":{"board":{"length":2440,"width":1220},"kerf":3,"sheets":[{"board":{"length":2440,"width":1220},"kerf":3,"cuts":[{"panel":{"left":0,"top":0,"right":2440,"bottom":1220},"direction":"crosscut","at":1500},{"panel":{"left":1503,"top":0,"right":2440,"bottom":1220},"direction":"rip","at":600},{"panel":{"left":1503,"top":0,"right":2440,"bottom":600},"direction":"crosscut","at":2403},{"panel":{"left":1503,"top":603,"right":2440,"bottom":1220},"direction":"crosscut","at":2403},{"panel":{"left":1503,"top":603,"right":2403,"bottom":1220},"direction":"rip","at":1203}],"placements":[{"piece":{"part":8,"extent":{"length":1500,"width":1220},"grain":"along"},"rect":{"left":0,"top":0,"right":1500,"bottom":1220}},{"piece":{"part":9,"extent":{"length":900,"width":600},"grain":"along"},"rect":{"left":1503,"top":0,"right":2403,"bottom":600}},{"piece":{"part":9,"extent":{"length":900,"width":600},"grain":"along"},"rect":{"left":1503,"top":603,"right":2403,"bottom":1203}}],"spares":[{"left":2406,"top":0,"right":2440,"bottom":600},{"left":2406,"top":603,"right":2440,"bottom":1220},{"left":1503,"top":1206,"right":2403,"bottom":1220}]}],"oversize":[]},"credits":[{"offcut":1,"sheets":0},{"offcut":2,"sheets":1}],"early":[1,2]}]],"next_id":13,"next_offcut":4,"is_sample":false}