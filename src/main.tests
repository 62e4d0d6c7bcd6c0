import ./fixtures { joined, play }  // so that stet eval has them
