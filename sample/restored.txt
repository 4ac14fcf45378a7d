upload 7731 received
=== crash report ===
Build: 4.1.0
a.b: 120.00 short
	at com.bank.Money.requireFunds(Money.java:8)
	at com.bank.Ledger.post(Ledger.kt:43)
	at com.bank.PayScreen.confirm(PayScreen.java:22)
	at android.view.View.performClick(View.java:7448)
=== end of report ===
restored: build="4.1.0" key="4cccbd6de2e0321b35e9da2ea4890a7a" exception="com.bank.NoFundsException"
=== crash report ===
Build: 4.2.0
a.d: 3.50 short
	at com.bank.Money.requireFunds(Money.java:10)
	at com.bank.Ledger.post(Ledger.kt)
	at com.bank.PayScreen.confirm(PayScreen.java:26)
	at android.view.View.performClick(View.java:7506)
=== end of report ===
restored: build="4.2.0" key="4cccbd6de2e0321b35e9da2ea4890a7a" exception="com.bank.NoFundsException"
=== crash report ===
Build: 4.1.0
java.lang.IllegalStateException: closed
	[1 of 2] at com.bank.PayScreen.confirm(PayScreen.java)
	[2 of 2] at com.bank.PayScreen.cancel(PayScreen.java)
=== end of report ===
restored: build="4.1.0" key="78347ae9e738b80b7f4e823d65da306a" exception="java.lang.IllegalStateException"
=== crash report ===
Build: 5.0.0-beta
a.b: 9.99 short
	at a.a.a(SourceFile:5)
=== end of report ===
mapping skipped: build="5.0.0-beta" key="" exception=""
