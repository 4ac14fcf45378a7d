# compiler: R8
com.bank.PayScreen -> a.a:
    1:4:void confirm():25:28 -> a
    # {"id":"calls","methods":["com.bank.Ledger.post"]}
com.bank.Money -> a.b:
    1:2:void requireFunds(long):9:10 -> a
com.bank.Ledger -> a.c:
# {"id":"sourceFile","fileName":"Ledger.kt"}
    1:4:void post(long):50:53 -> a
    5:8:void undo(int):70:73 -> a
com.bank.NoFundsException -> a.d:
