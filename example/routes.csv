name,x,y,parent
base,0,0,
pool,300,0,solar
reed,150,50,
solar,150,-50,base
