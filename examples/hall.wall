tile 8
wall 4 by 1
motif tulip
  line 2,7 3,4 6,2
end
have tulip
line 1,1 7,1
place tulip at 8,0 turn 90
place tulip at 16,0 flip
place tulip at 24,0 turn 180
