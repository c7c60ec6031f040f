date,player,course,scores
2026-05-02,Ann,Park,5 5 4 6 6 5 4 5 6 5 4 6 6 5 5 4 6 5
2026-05-09,Ann,Park,5 6 4 6 6 5 4 6 6 5 4 6 6 6 5 4 6 5
2026-05-09,Bo,Park,6 6 5 7 6 6 4 6 7 6 5 6 7 6 5 4 7 6
2026-05-16,Ann,Park,5 6 4 6 6 5 4 5 6 5 4 6 6 5 5 4 6 6
