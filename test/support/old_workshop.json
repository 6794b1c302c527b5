{"kerf":3,"currency":"pound","materials":[[1,{"name":"ply","thickness":18.0,"form":"sheet","extent":{"length":2440,"width":1220},"price":60.00,"tone":"birch"}],[2,{"name":"ply","thickness":6.0,"form":"sheet","extent":{"length":2440,"width":1220},"price":25.00,"tone":"birch"}]],"kitchens":[[3,{"name":"Mill"}],[4,{"name":"Forge"}]],"parts":[[5,{"kitchen":3,"name":"Side","material":1,"extent":{"length":720,"width":560},"grain":"along","quantity":7}]],"offcuts":[[1,{"material":1,"extent":{"length":800,"width":600},"note":"","pile":"queue"}]],"reservations":[[1,{"kitchen":3,"layout":{"board":{"length":800,"width":600},"kerf":3,"cuts":[{"panel":{"left":0,"top":0,"right":800,"bottom":600},"direction":"crosscut","at":720},{"panel":{"left":0,"top":0,"right":720,"bottom":600},"direction":"rip","at":560}],"placements":[{"piece":{"part":5,"extent":{"length":720,"width":560},"grain":"along"},"rect":{"left":0,"top":0,"right":720,"bottom":560}}],"spares":[{"left":723,"top":0,"right":800,"bottom":600},{"left":0,"top":563,"right":720,"bottom":600}]}}]],"next_id":6,"next_offcut":2,"is_sample":false}
