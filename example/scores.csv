date,player,course,scores
2026-03-07,Ann,Heath,5 5 4 6 5 4 4 5 6 5 4 5 5 5 5 3 5 5
2026-03-14,Ann,Heath,5 5 4 6 5 4 4 5 5 4 4 5 6 4 5 3 6 4
2026-03-14,Bo,Heath,5 6 4 7 6 5 4 5 6 6 5 6 6 6 6 4 7 5
2026-03-21,Ann,Heath,4 5 3 5 5 5 4 5 6 5 4 5 6 5 5 4 6 5
2026-03-28,Ann,Heath,5 4 4 6 5 4 4 5 6 5 3 5 5 5 5 4 6 4
2026-03-28,Bo,Heath,6 6 4 7 6 6 4 6 6 5 5 6 7 5 6 5 7 5
2026-04-04,Ann,Heath,5 5 4 6 11 5 4 5 6 6 4 5 6 5 5 4 6 5
2026-04-11,Ann,Meadow,5 4 5 6 4 4 5 4 5
2026-04-11,Bo,Heath,5 5 5 6 5 5 5 5 6 6 5 5 7 5 5 5 7 6
2026-04-18,Ann,Heath,5 6 4 6 5 5 4 5 7 5 4 x 6 5 6 4 6 5
2026-04-25,Ann,Heath,5 5 4 6 5 5 4 5 7 5 4 5 - - - - - -
2026-05-02,Ann,Heath,5 5 4 6 5 5 4 5 6 5 4 5 6 5 5 5 6 6
2026-05-02,Bo,Heath,5 5 5 6 6 5 5 6 6 6 4 6 7 5 6 5 6 6
2026-05-09,Ann,Heath,5 6 4 6 6 5 5 5 6 5 5 5 6 5 5 4 6 5
2026-05-23,Ann,Heath,5 5 4 6 5 5 4 5 6 5 4 5 6 5 5 4 6 5
2026-05-23,Ann,Heath,5 5 5 6 6 5 5 5 6 5 4 5 6 6 6 4 6 5
2026-05-30,Bo,Heath,5 5 4 6 5 5 4 5 6 4 4 5 5 5 5 4 6 4
2026-06-06,Cy,Heath,6 6 5 6 5 5 4 6 6 6 5 6 7 6 5 4 7 6
2026-06-13,Ann,Meadow,4 4 5 5 4 5 5 3 5
2026-06-20,Di,Meadow,6 4 5 7 4 6 5 4 5
