# A panel for a kitchen: a key border, stars, leaning tulips and the word THEE (tea).
tile 24
wall 10 by 7

motif key size 12 by 24
  line 0,3 12,3
  line 0,21 12,21
  line 0,18 2,18 2,6 11,6 11,14 8,14 8,10 5,10 5,18 12,18
end

motif knot
  line 3,24 3,3 24,3
  line 21,24 21,21 24,21
  line 18,24 18,6 6,6 6,18 24,18
  line 12,9 15,12 12,15 9,12 12,9
end

# It covers four tiles, and each gets a quarter.
motif star size 48 by 48
  mirror x 24 y 24
    line 24,2 19,13 9,9 13,19 2,24
    line 24,13 19,19 13,24
    line 9,9 24,24
    line 0,5 5,0
  end
end

motif tulip
  line 11,22 11,17 13,12
  line 13,12 10,9 11,3 14,6 16,2 17,7 20,5 17,11 13,12
  line 11,21 6,18 4,12 9,16 11,21 16,16 20,15 17,20 11,22
end

motif T one-way
  line 6,5 18,5 18,8 14,8 14,19 10,19 10,8 6,8 6,5
end

motif H one-way
  line 6,5 9,5 9,10 15,10 15,5 18,5 18,19 15,19 15,13 9,13 9,19 6,19 6,5
end

motif E one-way
  line 7,5 17,5 17,8 10,8 10,10 15,10 15,13 10,13 10,16 17,16 17,19 7,19 7,5
end

border key corner knot

mirror y 84
  repeat 4 step 48,0
    place star at 24,24
  end
end

mirror x 120
  repeat 2
    place tulip at 24,72
  end
end

place T at 72,72
place H at 96,72
repeat 2
  place E at 120,72
end
