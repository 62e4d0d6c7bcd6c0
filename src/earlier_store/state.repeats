ÒüAmpáM<=!BHÌ^£e s²ç@q_2ygR§‚iLY