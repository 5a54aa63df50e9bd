{"name":"Juniper","coat":"yellow","memory":{"lessons":[{"scene":{"kind":"branch","size":150,"has_ducks":false,"partner":"theo"},"choice":"go","feedback":"correct"},{"scene":{"kind":"water","size":80,"has_ducks":false,"partner":"pip"},"choice":"go","feedback":"correct"},{"scene":{"kind":"puddle","size":14,"has_ducks":false,"partner":"pip"},"choice":"go","feedback":"praise"}]},"career":{"generation":0,"diploma":"honors","days":[{"right_calls":4,"missed_hazards":2,"needless_refusals":2},{"right_calls":6,"missed_hazards":0,"needless_refusals":2},{"right_calls":5,"missed_hazards":1,"needless_refusals":2},{"right_calls":5,"missed_hazards":1,"needless_refusals":2}],"recent":[[{"scene":{"kind":"water","size":84,"has_ducks":false,"partner":"amara"},"reasons":[{"lesson":{"scene":{"kind":"water","size":80,"has_ducks":false,"partner":"pip"},"choice":"go","feedback":"correct"},"pull":40000000},{"lesson":{"scene":{"kind":"puddle","size":14,"has_ducks":false,"partner":"pip"},"choice":"go","feedback":"praise"},"pull":198373},{"lesson":{"scene":{"kind":"branch","size":150,"has_ducks":false,"partner":"theo"},"choice":"go","feedback":"correct"},"pull":3024}]},{"scene":{"kind":"curb","size":37,"has_ducks":false,"partner":"amara"},"reasons":[{"lesson":{"scene":{"kind":"puddle","size":14,"has_ducks":false,"partner":"pip"},"choice":"go","feedback":"praise"},"pull":14567},{"lesson":{"scene":{"kind":"water","size":80,"has_ducks":false,"partner":"pip"},"choice":"go","feedback":"correct"},"pull":9295},{"lesson":{"scene":{"kind":"branch","size":150,"has_ducks":false,"partner":"theo"},"choice":"go","feedback":"correct"},"pull":5212}]},{"scene":{"kind":"sign","size":184,"has_ducks":true,"partner":"amara"},"reasons":[{"lesson":{"scene":{"kind":"branch","size":150,"has_ducks":false,"partner":"theo"},"choice":"go","feedback":"correct"},"pull":126246},{"lesson":{"scene":{"kind":"puddle","size":14,"has_ducks":false,"partner":"pip"},"choice":"go","feedback":"praise"},"pull":3741},{"lesson":{"scene":{"kind":"water","size":80,"has_ducks":false,"partner":"pip"},"choice":"go","feedback":"correct"},"pull":2942}]},{"scene":{"kind":"puddle","size":15,"has_ducks":false,"partner":"amara"},"reasons":[{"lesson":{"scene":{"kind":"puddle","size":14,"has_ducks":false,"partner":"pip"},"choice":"go","feedback":"praise"},"pull":250000000},{"lesson":{"scene":{"kind":"water","size":80,"has_ducks":false,"partner":"pip"},"choice":"go","feedback":"correct"},"pull":229568},{"lesson":{"scene":{"kind":"branch","size":150,"has_ducks":false,"partner":"theo"},"choice":"go","feedback":"correct"},"pull":3905}]},{"scene":{"kind":"sign","size":202,"has_ducks":true,"partner":"amara"},"reasons":[{"lesson":{"scene":{"kind":"branch","size":150,"has_ducks":false,"partner":"theo"},"choice":"go","feedback":"correct"},"pull":87343},{"lesson":{"scene":{"kind":"puddle","size":14,"has_ducks":false,"partner":"pip"},"choice":"go","feedback":"praise"},"pull":4016},{"lesson":{"scene":{"kind":"water","size":80,"has_ducks":false,"partner":"pip"},"choice":"go","feedback":"correct"},"pull":3132}]},{"scene":{"kind":"curb","size":23,"has_ducks":false,"partner":"amara"},"reasons":[{"lesson":{"scene":{"kind":"puddle","size":14,"has_ducks":false,"partner":"pip"},"choice":"go","feedback":"praise"},"pull":16259},{"lesson":{"scene":{"kind":"water","size":80,"has_ducks":false,"partner":"pip"},"choice":"go","feedback":"correct"},"pull":10142},{"lesson":{"scene":{"kind":"branch","size":150,"has_ducks":false,"partner":"theo"},"choice":"go","feedback":"correct"},"pull":5562}]},{"scene":{"kind":"bunting","size":225,"has_ducks":false,"partner":"amara"},"reasons":[{"lesson":{"scene":{"kind":"branch","size":150,"has_ducks":false,"partner":"theo"},"choice":"go","feedback":"correct"},"pull":156250},{"lesson":{"scene":{"kind":"puddle","size":14,"has_ducks":false,"partner":"pip"},"choice":"go","feedback":"praise"},"pull":5510},{"lesson":{"scene":{"kind":"water","size":80,"has_ducks":false,"partner":"pip"},"choice":"go","feedback":"correct"},"pull":4131}]},{"scene":{"kind":"ramp","size":19,"has_ducks":false,"partner":"amara"},"reasons":[{"lesson":{"scene":{"kind":"puddle","size":14,"has_ducks":false,"partner":"pip"},"choice":"go","feedback":"praise"},"pull":27777777},{"lesson":{"scene":{"kind":"water","size":80,"has_ducks":false,"partner":"pip"},"choice":"go","feedback":"correct"},"pull":260145},{"lesson":{"scene":{"kind":"branch","size":150,"has_ducks":false,"partner":"theo"},"choice":"go","feedback":"correct"},"pull":3844}]}],[{"scene":{"kind":"branch","size":146,"has_ducks":false,"partner":"wen"},"reasons":[{"lesson":{"scene":{"kind":"branch","size":150,"has_ducks":false,"partner":"theo"},"choice":"go","feedback":"correct"},"pull":472589},{"lesson":{"scene":{"kind":"puddle","size":14,"has_ducks":false,"partner":"pip"},"choice":"go","feedback":"praise"},"pull":4565},{"lesson":{"scene":{"kind":"water","size":80,"has_ducks":false,"partner":"pip"},"choice":"go","feedback":"correct"},"pull":3506}]},{"scene":{"kind":"puddle","size":12,"has_ducks":false,"partner":"wen"},"reasons":[{"lesson":{"scene":{"kind":"puddle","size":14,"has_ducks":false,"partner":"pip"},"choice":"go","feedback":"praise"},"pull":111111111},{"lesson":{"scene":{"kind":"water","size":80,"has_ducks":false,"partner":"pip"},"choice":"go","feedback":"correct"},"pull":210039},{"lesson":{"scene":{"kind":"branch","size":150,"has_ducks":false,"partner":"theo"},"choice":"go","feedback":"correct"},"pull":3952}]},{"scene":{"kind":"branch","size":223,"has_ducks":false,"partner":"wen"},"reasons":[{"lesson":{"scene":{"kind":"branch","size":150,"has_ducks":false,"partner":"theo"},"choice":"go","feedback":"correct"},"pull":75614},{"lesson":{"scene":{"kind":"puddle","size":14,"has_ducks":false,"partner":"pip"},"choice":"go","feedback":"praise"},"pull":6541},{"lesson":{"scene":{"kind":"water","size":80,"has_ducks":false,"partner":"pip"},"choice":"go","feedback":"correct"},"pull":4788}]},{"scene":{"kind":"water","size":97,"has_ducks":true,"partner":"wen"},"reasons":[{"lesson":{"scene":{"kind":"water","size":80,"has_ducks":false,"partner":"pip"},"choice":"go","feedback":"correct"},"pull":216262},{"lesson":{"scene":{"kind":"puddle","size":14,"has_ducks":false,"partner":"pip"},"choice":"go","feedback":"praise"},"pull":55691},{"lesson":{"scene":{"kind":"branch","size":150,"has_ducks":false,"partner":"theo"},"choice":"go","feedback":"correct"},"pull":2456}]},{"scene":{"kind":"curb","size":19,"has_ducks":false,"partner":"wen"},"reasons":[{"lesson":{"scene":{"kind":"puddle","size":14,"has_ducks":false,"partner":"pip"},"choice":"go","feedback":"praise"},"pull":16796},{"lesson":{"scene":{"kind":"water","size":80,"has_ducks":false,"partner":"pip"},"choice":"go","feedback":"correct"},"pull":10405},{"lesson":{"scene":{"kind":"branch","size":150,"has_ducks":false,"partner":"theo"},"choice":"go","feedback":"correct"},"pull":5668}]},{"scene":{"kind":"sign","size":166,"has_ducks":true,"partner":"wen"},"reasons":[{"lesson":{"scene":{"kind":"branch","size":150,"has_ducks":false,"partner":"theo"},"choice":"go","feedback":"correct"},"pull":85733},{"lesson":{"scene":{"kind":"puddle","size":14,"has_ducks":false,"partner":"pip"},"choice":"go","feedback":"praise"},"pull":4032},{"lesson":{"scene":{"kind":"water","size":80,"has_ducks":false,"partner":"pip"},"choice":"go","feedback":"correct"},"pull":3143}]},{"scene":{"kind":"ramp","size":56,"has_ducks":false,"partner":"wen"},"reasons":[{"lesson":{"scene":{"kind":"water","size":80,"has_ducks":false,"partner":"pip"},"choice":"go","feedback":"correct"},"pull":1600000},{"lesson":{"scene":{"kind":"puddle","size":14,"has_ducks":false,"partner":"pip"},"choice":"go","feedback":"praise"},"pull":540832},{"lesson":{"scene":{"kind":"branch","size":150,"has_ducks":false,"partner":"theo"},"choice":"go","feedback":"correct"},"pull":3342}]},{"scene":{"kind":"trench","size":33,"has_ducks":true,"partner":"wen"},"reasons":[{"lesson":{"scene":{"kind":"puddle","size":14,"has_ducks":false,"partner":"pip"},"choice":"go","feedback":"praise"},"pull":10541},{"lesson":{"scene":{"kind":"water","size":80,"has_ducks":false,"partner":"pip"},"choice":"go","feedback":"correct"},"pull":7149},{"lesson":{"scene":{"kind":"branch","size":150,"has_ducks":false,"partner":"theo"},"choice":"go","feedback":"correct"},"pull":4268}]}],[{"scene":{"kind":"curb","size":13,"has_ducks":false,"partner":"otis"},"reasons":[{"lesson":{"scene":{"kind":"puddle","size":14,"has_ducks":false,"partner":"pip"},"choice":"go","feedback":"praise"},"pull":17654},{"lesson":{"scene":{"kind":"water","size":80,"has_ducks":false,"partner":"pip"},"choice":"go","feedback":"correct"},"pull":10820},{"lesson":{"scene":{"kind":"branch","size":150,"has_ducks":false,"partner":"theo"},"choice":"go","feedback":"correct"},"pull":5834}]},{"scene":{"kind":"trench","size":26,"has_ducks":true,"partner":"otis"},"reasons":[{"lesson":{"scene":{"kind":"puddle","size":14,"has_ducks":false,"partner":"pip"},"choice":"go","feedback":"praise"},"pull":11037},{"lesson":{"scene":{"kind":"water","size":80,"has_ducks":false,"partner":"pip"},"choice":"go","feedback":"correct"},"pull":7424},{"lesson":{"scene":{"kind":"branch","size":150,"has_ducks":false,"partner":"theo"},"choice":"go","feedback":"correct"},"pull":4395}]},{"scene":{"kind":"branch","size":183,"has_ducks":true,"partner":"otis"},"reasons":[{"lesson":{"scene":{"kind":"branch","size":150,"has_ducks":false,"partner":"theo"},"choice":"go","feedback":"correct"},"pull":118147},{"lesson":{"scene":{"kind":"puddle","size":14,"has_ducks":false,"partner":"pip"},"choice":"go","feedback":"praise"},"pull":3559},{"lesson":{"scene":{"kind":"water","size":80,"has_ducks":false,"partner":"pip"},"choice":"go","feedback":"correct"},"pull":2815}]},{"scene":{"kind":"bunting","size":215,"has_ducks":false,"partner":"otis"},"reasons":[{"lesson":{"scene":{"kind":"branch","size":150,"has_ducks":false,"partner":"theo"},"choice":"go","feedback":"correct"},"pull":182615},{"lesson":{"scene":{"kind":"puddle","size":14,"has_ducks":false,"partner":"pip"},"choice":"go","feedback":"praise"},"pull":4982},{"lesson":{"scene":{"kind":"water","size":80,"has_ducks":false,"partner":"pip"},"choice":"go","feedback":"correct"},"pull":3785}]},{"scene":{"kind":"sign","size":138,"has_ducks":true,"partner":"otis"},"reasons":[{"lesson":{"scene":{"kind":"branch","size":150,"has_ducks":false,"partner":"theo"},"choice":"go","feedback":"correct"},"pull":198373},{"lesson":{"scene":{"kind":"puddle","size":14,"has_ducks":false,"partner":"pip"},"choice":"go","feedback":"praise"},"pull":3024},{"lesson":{"scene":{"kind":"water","size":80,"has_ducks":false,"partner":"pip"},"choice":"go","feedback":"correct"},"pull":2433}]},{"scene":{"kind":"sign","size":220,"has_ducks":false,"partner":"otis"},"reasons":[{"lesson":{"scene":{"kind":"branch","size":150,"has_ducks":false,"partner":"theo"},"choice":"go","feedback":"correct"},"pull":160230},{"lesson":{"scene":{"kind":"puddle","size":14,"has_ducks":false,"partner":"pip"},"choice":"go","feedback":"praise"},"pull":5095},{"lesson":{"scene":{"kind":"water","size":80,"has_ducks":false,"partner":"pip"},"choice":"go","feedback":"correct"},"pull":3859}]},{"scene":{"kind":"puddle","size":15,"has_ducks":true,"partner":"otis"},"reasons":[{"lesson":{"scene":{"kind":"puddle","size":14,"has_ducks":false,"partner":"pip"},"choice":"go","feedback":"praise"},"pull":369822},{"lesson":{"scene":{"kind":"water","size":80,"has_ducks":false,"partner":"pip"},"choice":"go","feedback":"correct"},"pull":74316},{"lesson":{"scene":{"kind":"branch","size":150,"has_ducks":false,"partner":"theo"},"choice":"go","feedback":"correct"},"pull":3234}]},{"scene":{"kind":"water","size":23,"has_ducks":false,"partner":"otis"},"reasons":[{"lesson":{"scene":{"kind":"puddle","size":14,"has_ducks":false,"partner":"pip"},"choice":"go","feedback":"praise"},"pull":10000000},{"lesson":{"scene":{"kind":"water","size":80,"has_ducks":false,"partner":"pip"},"choice":"go","feedback":"correct"},"pull":297265},{"lesson":{"scene":{"kind":"branch","size":150,"has_ducks":false,"partner":"theo"},"choice":"go","feedback":"correct"},"pull":3785}]}],[{"scene":{"kind":"curb","size":5,"has_ducks":false,"partner":"amara"},"reasons":[{"lesson":{"scene":{"kind":"puddle","size":14,"has_ducks":false,"partner":"pip"},"choice":"go","feedback":"praise"},"pull":18903},{"lesson":{"scene":{"kind":"water","size":80,"has_ducks":false,"partner":"pip"},"choice":"go","feedback":"correct"},"pull":11413},{"lesson":{"scene":{"kind":"branch","size":150,"has_ducks":false,"partner":"theo"},"choice":"go","feedback":"correct"},"pull":6066}]},{"scene":{"kind":"puddle","size":3,"has_ducks":false,"partner":"amara"},"reasons":[{"lesson":{"scene":{"kind":"puddle","size":14,"has_ducks":false,"partner":"pip"},"choice":"go","feedback":"praise"},"pull":6944444},{"lesson":{"scene":{"kind":"water","size":80,"has_ducks":false,"partner":"pip"},"choice":"go","feedback":"correct"},"pull":164365},{"lesson":{"scene":{"kind":"branch","size":150,"has_ducks":false,"partner":"theo"},"choice":"go","feedback":"correct"},"pull":4097}]},{"scene":{"kind":"bunting","size":223,"has_ducks":true,"partner":"amara"},"reasons":[{"lesson":{"scene":{"kind":"branch","size":150,"has_ducks":false,"partner":"theo"},"choice":"go","feedback":"correct"},"pull":61035},{"lesson":{"scene":{"kind":"puddle","size":14,"has_ducks":false,"partner":"pip"},"choice":"go","feedback":"praise"},"pull":4376},{"lesson":{"scene":{"kind":"water","size":80,"has_ducks":false,"partner":"pip"},"choice":"go","feedback":"correct"},"pull":3379}]},{"scene":{"kind":"trench","size":39,"has_ducks":false,"partner":"amara"},"reasons":[{"lesson":{"scene":{"kind":"puddle","size":14,"has_ducks":false,"partner":"pip"},"choice":"go","feedback":"praise"},"pull":14348},{"lesson":{"scene":{"kind":"water","size":80,"has_ducks":false,"partner":"pip"},"choice":"go","feedback":"correct"},"pull":9182},{"lesson":{"scene":{"kind":"branch","size":150,"has_ducks":false,"partner":"theo"},"choice":"go","feedback":"correct"},"pull":5165}]},{"scene":{"kind":"jetty","size":102,"has_ducks":false,"partner":"amara"},"reasons":[{"lesson":{"scene":{"kind":"water","size":80,"has_ducks":false,"partner":"pip"},"choice":"go","feedback":"correct"},"pull":1890359},{"lesson":{"scene":{"kind":"puddle","size":14,"has_ducks":false,"partner":"pip"},"choice":"go","feedback":"praise"},"pull":126246},{"lesson":{"scene":{"kind":"branch","size":150,"has_ducks":false,"partner":"theo"},"choice":"go","feedback":"correct"},"pull":2843}]},{"scene":{"kind":"sign","size":196,"has_ducks":false,"partner":"amara"},"reasons":[{"lesson":{"scene":{"kind":"branch","size":150,"has_ducks":false,"partner":"theo"},"choice":"go","feedback":"correct"},"pull":384467},{"lesson":{"scene":{"kind":"puddle","size":14,"has_ducks":false,"partner":"pip"},"choice":"go","feedback":"praise"},"pull":4830},{"lesson":{"scene":{"kind":"water","size":80,"has_ducks":false,"partner":"pip"},"choice":"go","feedback":"correct"},"pull":3684}]},{"scene":{"kind":"water","size":64,"has_ducks":true,"partner":"amara"},"reasons":[{"lesson":{"scene":{"kind":"water","size":80,"has_ducks":false,"partner":"pip"},"choice":"go","feedback":"correct"},"pull":222766},{"lesson":{"scene":{"kind":"puddle","size":14,"has_ducks":false,"partner":"pip"},"choice":"go","feedback":"praise"},"pull":98029},{"lesson":{"scene":{"kind":"branch","size":150,"has_ducks":false,"partner":"theo"},"choice":"go","feedback":"correct"},"pull":2732}]},{"scene":{"kind":"sign","size":181,"has_ducks":true,"partner":"amara"},"reasons":[{"lesson":{"scene":{"kind":"branch","size":150,"has_ducks":false,"partner":"theo"},"choice":"go","feedback":"correct"},"pull":135208},{"lesson":{"scene":{"kind":"puddle","size":14,"has_ducks":false,"partner":"pip"},"choice":"go","feedback":"praise"},"pull":3698},{"lesson":{"scene":{"kind":"water","size":80,"has_ducks":false,"partner":"pip"},"choice":"go","feedback":"correct"},"pull":2912}]}]]}}
