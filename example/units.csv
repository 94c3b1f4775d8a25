serial,gain,offset,drift
SZ27-0001,1.0023,-12,1.5e-4
SZ27-0002,0.9981,7,-2.25e-4
