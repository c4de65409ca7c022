name,x,y
reed,512150,5712000
sedge,512300,5712000
base,512000,5712000
pool,512450,5712000
alder,512000,5712180
