# compiler: R8
com.bank.Ledger -> a.a:
# {"id":"sourceFile","fileName":"Ledger.kt"}
    long balance -> a
    1:3:void post(long):40:42 -> a
    4:5:void com.bank.Money.requireFunds(long):7:8 -> a
    4:5:void post(long):43 -> a
    6:9:void undo(int):60:63 -> a
com.bank.NoFundsException -> a.b:
com.bank.PayScreen -> a.c:
    1:4:void confirm():21:24 -> a
    5:6:void cancel(int):30:31 -> a
