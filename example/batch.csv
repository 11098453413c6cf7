wheel,hub,rim,spokes,left_cross,right_cross,rim_offset
Ann front,F-10,Open-700,28,2,2,
Ann rear,R-10,Open-700,32,3,3,3
Bo rear,R-10,Open-700,32,3,4,
