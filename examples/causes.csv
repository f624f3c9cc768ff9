machine,shift,lot,result
M2,day,L1,pass
M2,night,L2,pass
M2,night,L2,pass
M1,day,L1,pass
M2,night,L2,pass
M2,day,L1,pass
M2,day,L2,pass
M1,day,L3,fail
M1,night,L1,fail
M1,night,L1,fail
M1,night,L3,fail
M2,day,L2,pass
M1,day,L3,pass
M2,day,L2,pass
M2,day,L2,pass
M1,day,L2,pass
M2,night,L1,pass
M1,night,L1,fail
M1,day,L1,pass
M2,day,L2,pass
M1,day,L1,pass
M2,night,L2,pass
M1,night,L2,fail
M2,night,L1,pass
M2,night,L1,pass
M1,night,L2,pass
M1,night,L3,fail
M2,night,L3,fail
M2,day,L3,fail
M1,night,L2,fail
M1,day,L2,fail
M1,day,L3,pass
M2,day,L1,pass
M2,day,L1,pass
M2,night,L2,pass
M2,night,L1,pass
M1,day,L2,pass
M2,day,L1,pass
M1,day,L3,fail
M2,night,L2,pass
M2,day,L2,pass
M2,night,L1,pass
M1,night,L2,fail
M1,day,L2,pass
M1,day,L1,pass
M2,night,L2,pass
M2,night,L1,pass
M1,day,L3,fail
M2,night,L3,pass
M2,night,L3,fail
M1,night,L1,fail
M1,night,L1,fail
M2,day,L1,pass
M2,night,L1,pass
M2,night,L1,pass
M1,day,L2,pass
M1,day,L2,pass
M2,night,L2,pass
M2,day,L1,pass
M2,night,L1,pass
M1,day,L1,pass
M2,day,L3,pass
M2,day,L3,pass
M1,night,L2,fail
M1,night,L1,fail
M2,night,L1,pass
M2,day,L2,fail
M1,day,L1,pass
M2,night,L2,pass
M1,day,L2,pass
M1,day,L1,pass
M2,night,L1,pass
M1,day,L1,pass
M2,night,L2,pass
M2,day,L2,pass
M2,day,L1,pass
M2,night,L2,pass
M2,day,L2,pass
M1,night,L1,fail
M2,day,L3,fail
M1,night,L2,fail
M2,day,L1,pass
M2,night,L2,pass
M2,night,L1,pass
M2,day,L2,pass
M2,day,L1,pass
M1,night,L2,fail
M1,day,L1,pass
M2,night,L3,fail
M1,night,L2,fail
M1,day,L2,pass
M2,day,L2,pass
M2,night,L1,pass
M2,day,L2,pass
M1,night,L1,fail
M2,day,L3,fail
M1,day,L2,pass
M2,night,L1,pass
M2,night,L3,pass
M1,night,L2,fail
M1,day,L2,pass
M2,day,L2,fail
M1,night,L1,fail
M2,day,L2,pass
M1,night,L3,fail
M2,day,L1,pass
M1,night,L2,fail
M2,night,L2,pass
M2,night,L2,pass
M2,day,L1,pass
M2,day,L1,pass
M2,day,L2,pass
M1,night,L1,fail
M1,day,L1,pass
M2,day,L1,pass
M2,night,L3,fail
M2,night,L1,pass
M2,day,L1,pass
M2,night,L2,pass
