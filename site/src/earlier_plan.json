{"artwork":{"width":20000,"height":5000},"subjects":[[1,{"name":"Subject 1","area":{"x":3000000,"y":0,"width":1500000,"height":5000000}}],[2,{"name":"Subject 2","area":{"x":9500000,"y":2000000,"width":500000,"height":600000}}]],"backdrop":"paper","sketch":[],"timeline":{"rate":"fps_30","frame_count":600,"keyframes":[{"arrives":0,"leaves":84,"shot":{"framing":{"x":0,"y":3,"width":8888880,"height":4999995},"subject":1,"tall_shift":0,"tall_height":100,"pace":"eased","pull_back":"full"}},{"arrives":257,"leaves":341,"shot":{"framing":{"x":8790000,"y":1760000,"width":1920000,"height":1080000},"subject":2,"tall_shift":0,"tall_height":100,"pace":"eased","pull_back":"full"}},{"arrives":514,"leaves":599,"shot":{"framing":{"x":5555560,"y":3,"width":8888880,"height":4999995},"tall_shift":0,"tall_height":100,"pace":"eased","pull_back":"full"}}]},"quality":{"resolution":"full_hd","tolerance":100}}
