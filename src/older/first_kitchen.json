{"catalog":{"base":[144,192,240,288,336,384,432,480,528,576],"upper":[192,240,288,336,384,432,480,528,576]},"walls":[{"length":2304,"corner":{"turn":"inside","base":"nothing","upper":"nothing"},"items":[{"kind":"base","start":0,"width":336,"depth":416,"is_pinned":false},{"kind":"upper","start":0,"width":336,"depth":224,"is_pinned":false},{"kind":"base","start":336,"width":336,"depth":416,"is_pinned":false},{"kind":"upper","start":336,"width":336,"depth":224,"is_pinned":false},{"kind":"sink","start":672,"width":576,"depth":416,"is_pinned":true},{"kind":"window","start":672,"width":576,"depth":0,"is_pinned":false},{"kind":"base","start":1248,"width":480,"depth":416,"is_pinned":false},{"kind":"upper","start":1248,"width":336,"depth":224,"is_pinned":false},{"kind":"upper","start":1584,"width":336,"depth":224,"is_pinned":false}]},{"length":2016,"corner":{"turn":"inside","base":"cabinet","upper":"cabinet"},"items":[{"kind":"upper","start":384,"width":384,"depth":224,"is_pinned":false},{"kind":"base","start":576,"width":192,"depth":416,"is_pinned":false},{"kind":"stove","start":768,"width":480,"depth":448,"is_pinned":true},{"kind":"base","start":1248,"width":192,"depth":416,"is_pinned":false},{"kind":"upper","start":1248,"width":192,"depth":224,"is_pinned":false},{"kind":"refrigerator","start":1440,"width":576,"depth":528,"is_pinned":true}]}]}
