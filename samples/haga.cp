# haga.txt as an editor saves it: rounded, cut where its creases cross, and with a guide.
1 -200.0 -200.0 200.0 -200.0
1 200.0 -200.0 200.0 200.0
1 200.0 200.0 -200.0 200.0
1 -200.0 200.0 -200.0 -200.0
4 0.0 200.0 0.0 -200.0
3 -200.0 150.0 -33.333333333333314 66.66666666666669
3 -33.333333333333314 66.66666666666669 200.0 -50.0
2 -200.0 66.66666666666669 0.0 -200.0
2 0.0 -200.0 200.0 -50.0
3 -200.0 66.66666666666669 -33.333333333333314 66.66666666666669
3 -33.333333333333314 66.66666666666669 200.0 66.66666666666669
