== In the end, on every node (mill, ann, bob) ==
Queue:
  1  S1  1500 mm  started
  2  S2  1480 mm  started
  3  S3  1450 mm  started
  4  S7  1250 mm
  5  S4  1400 mm
  6  S6  1300 mm
  7  S8  1200 mm
Width violations:
  S7 to S4 widens by 150 mm, and the limit is 50
Edits that came too late:
  bob #1 (cancel S1): the mill had already started S1
  ann #1 (put S3 before S2): the mill had already started S2
Edits dropped for other reasons:
  ann #3 (put S8 before S7): overruled by bob #4 (put S7 before S8)
Edits kept:
  bob #2 (cancel S5)
  ann #2 (batch S4 S5 S6): S5 is canceled, but the rest stay together
  bob #3 (put S7 before S4)
  bob #4 (put S7 before S8)
Simulation: ticks 8, messages 29, lost 6, duplicated 0, crashes 4
