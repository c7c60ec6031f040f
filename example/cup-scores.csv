date,player,course,scores,competition
2026-03-07,Ann,Heath,5 5 4 6 5 4 4 5 6 5 4 5 5 5 5 3 5 5,
2026-03-14,Ann,Heath,5 5 4 6 5 4 4 5 5 4 4 5 6 4 5 3 6 4,
2026-03-21,Ann,Heath,4 5 3 5 5 5 4 5 6 5 4 5 6 5 5 4 6 5,
2026-05-09,Ann,Heath,5 4 3 6 5 4 4 5 6 5 3 5 5 5 5 3 5 4,May Medal
2026-05-09,Bo,Heath,5 6 4 6 6 5 4 5 6 5 4 5 6 5 5 4 5 5,May Medal
2026-05-09,Cy,Heath,6 6 5 7 6 6 4 6 7 6 5 6 7 6 5 4 7 6,May Medal
2026-05-09,Di,Heath,6 5 4 6 6 5 4 6 6 5 4 6 7 5 5 4 6 6,May Medal
2026-05-09,Ed,Heath,4 5 3 5 x 4 3 5 5 4 4 5 5 4 4 3 6 4,May Medal
