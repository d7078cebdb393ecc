run hero_%02d.pbm
