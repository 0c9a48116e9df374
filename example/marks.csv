start,end,kind,note
20,24,quake,felt
45,49,quake,small one
70,77,noise,truck
