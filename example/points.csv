feature,x,y,z,i,j,k
A,205.0990,295.1010,81.4968,0,0,1
A,260.0880,296.2009,81.4952,0,0,1
A,315.0770,297.3008,81.4988,0,0,1
A,315.7769,262.3078,81.4959,0,0,1
A,316.4769,227.3148,81.4948,0,0,1
A,261.4879,226.2149,81.4988,0,0,1
A,206.4989,225.1150,81.5050,0,0,1
A,205.7989,260.1080,81.5036,0,0,1
B,209.9680,301.7018,75.0000,0,1,0
B,259.9580,302.6974,75.0000,0,1,0
B,309.9480,303.6998,75.0000,0,1,0
B,209.9680,301.6979,55.0000,0,1,0
B,259.9581,302.6970,55.0000,0,1,0
B,309.9481,303.6964,55.0000,0,1,0
C,198.7026,289.9720,75.0000,-1,0,0
C,199.2968,259.9779,75.0000,-1,0,0
C,199.8976,229.9839,75.0000,-1,0,0
C,198.6978,289.9720,55.0000,-1,0,0
C,199.2978,259.9780,55.0000,-1,0,0
C,199.9027,229.9841,55.0000,-1,0,0
bore,279.2948,261.5761,72.0000,-1,0,0
bore,274.1353,248.3860,72.0000,-0.71,0.71,0
bore,261.1620,242.7066,72.0000,0,1,0
bore,247.9732,247.8640,72.0000,0.71,0.71,0
bore,242.2937,260.8360,72.0000,1,0,0
bore,247.4455,274.0290,72.0000,0.71,-0.71,0
bore,260.4219,279.7065,72.0000,0,-1,0
bore,273.6117,274.5491,72.0000,-0.71,-0.71,0
bore,279.2982,261.5802,54.0000,-1,0,0
bore,274.1428,248.3876,54.0000,-0.71,0.71,0
bore,261.1670,242.7086,54.0000,0,1,0
bore,247.9739,247.8637,54.0000,0.71,0.71,0
bore,242.2991,260.8401,54.0000,1,0,0
bore,247.4549,274.0288,54.0000,0.71,-0.71,0
bore,260.4268,279.7110,54.0000,0,-1,0
bore,273.6187,274.5553,54.0000,-0.71,-0.71,0
seal,283.2818,261.6579,78.0000,-1,0,0
seal,280.4944,250.3500,78.0000,-0.87,0.5,0
seal,272.4246,241.9525,78.0000,-0.5,0.87,0
seal,261.2379,238.7138,78.0000,0,1,0
seal,249.9299,241.5013,78.0000,0.5,0.87,0
seal,241.5310,249.5703,78.0000,0.87,0.5,0
dowel,217.8585,285.3842,74.0000,-1,0,0
dowel,216.6511,283.1917,74.0000,-0.5,0.87,0
dowel,214.1478,283.1407,74.0000,0.5,0.87,0
dowel,212.8531,285.2841,74.0000,1,0,0
dowel,214.0624,287.4753,74.0000,0.5,-0.87,0
dowel,216.5651,287.5280,74.0000,-0.5,-0.87,0
