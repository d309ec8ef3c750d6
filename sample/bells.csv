bells,period,start,end
normal,1,09:00,10:00
normal,2,10:20,11:20
normal,3,11:25,12:25
normal,4,13:30,14:30
late start,2,10:30,11:20
late start,3,11:25,12:15
late start,4,13:30,14:30
