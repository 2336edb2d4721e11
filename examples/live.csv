design,delay,memory,cost
balanced,40,200,20
batched,120,50,5
