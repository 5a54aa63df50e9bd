{"name":"Juniper","coat":"yellow","memory":{"lessons":[{"scene":{"kind":"water","size":80,"has_ducks":false,"partner":"pip"},"choice":"go","feedback":"correct"},{"scene":{"kind":"path","size":0,"has_ducks":false,"partner":"pip"},"choice":"go","feedback":"praise"}]},"career":{"generation":7,"diploma":"pass","days":[{"right_calls":5,"missed_hazards":2,"needless_refusals":1}],"recent":[[{"scene":{"kind":"water","size":84,"has_ducks":false,"partner":"amara"},"reasons":[{"lesson":{"scene":{"kind":"water","size":80,"has_ducks":false,"partner":"pip"},"choice":"go","feedback":"correct"},"pull":55225},{"lesson":{"scene":{"kind":"path","size":0,"has_ducks":false,"partner":"pip"},"choice":"go","feedback":"praise"},"pull":25}]},{"scene":{"kind":"curb","size":37,"has_ducks":false,"partner":"amara"},"reasons":[{"lesson":{"scene":{"kind":"path","size":0,"has_ducks":false,"partner":"pip"},"choice":"go","feedback":"praise"},"pull":107584},{"lesson":{"scene":{"kind":"water","size":80,"has_ducks":false,"partner":"pip"},"choice":"go","feedback":"correct"},"pull":9604}]},{"scene":{"kind":"sign","size":184,"has_ducks":true,"partner":"amara"},"reasons":[{"lesson":{"scene":{"kind":"path","size":0,"has_ducks":false,"partner":"pip"},"choice":"go","feedback":"praise"},"pull":339889},{"lesson":{"scene":{"kind":"water","size":80,"has_ducks":false,"partner":"pip"},"choice":"go","feedback":"correct"},"pull":124609}]},{"scene":{"kind":"puddle","size":15,"has_ducks":false,"partner":"amara"},"reasons":[{"lesson":{"scene":{"kind":"water","size":80,"has_ducks":false,"partner":"pip"},"choice":"go","feedback":"correct"},"pull":27556},{"lesson":{"scene":{"kind":"path","size":0,"has_ducks":false,"partner":"pip"},"choice":"go","feedback":"praise"},"pull":4356}]},{"scene":{"kind":"sign","size":202,"has_ducks":true,"partner":"amara"},"reasons":[{"lesson":{"scene":{"kind":"path","size":0,"has_ducks":false,"partner":"pip"},"choice":"go","feedback":"praise"},"pull":319225},{"lesson":{"scene":{"kind":"water","size":80,"has_ducks":false,"partner":"pip"},"choice":"go","feedback":"correct"},"pull":112225}]},{"scene":{"kind":"curb","size":23,"has_ducks":false,"partner":"amara"},"reasons":[{"lesson":{"scene":{"kind":"path","size":0,"has_ducks":false,"partner":"pip"},"choice":"go","feedback":"praise"},"pull":98596},{"lesson":{"scene":{"kind":"water","size":80,"has_ducks":false,"partner":"pip"},"choice":"go","feedback":"correct"},"pull":7056}]},{"scene":{"kind":"bunting","size":225,"has_ducks":false,"partner":"amara"},"reasons":[{"lesson":{"scene":{"kind":"path","size":0,"has_ducks":false,"partner":"pip"},"choice":"go","feedback":"praise"},"pull":242064},{"lesson":{"scene":{"kind":"water","size":80,"has_ducks":false,"partner":"pip"},"choice":"go","feedback":"correct"},"pull":68644}]},{"scene":{"kind":"ramp","size":19,"has_ducks":false,"partner":"amara"},"reasons":[{"lesson":{"scene":{"kind":"water","size":80,"has_ducks":false,"partner":"pip"},"choice":"go","feedback":"correct"},"pull":28900},{"lesson":{"scene":{"kind":"path","size":0,"has_ducks":false,"partner":"pip"},"choice":"go","feedback":"praise"},"pull":3844}]}]]}}
