# Three pictures, each with two styles of corner.
tile 8
wall 3 by 2
motif boat
  line 2,5 6,5 4,2
end
motif mill
  line 3,6 4,3 5,6
end
motif bird
  line 2,4 4,5 5,3
end
repeat 2 step 0,8
  place boat
  place mill at 8,0
  place bird at 16,0
end
layer corners
  repeat 3
    mirror x 4 y 4
      line 0,1 1,0
    end
    mirror x 4 y 12
      line 0,8 1,9
    end
  end
end
