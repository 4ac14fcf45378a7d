upload 7731 received
=== crash report ===
Build: 4.1.0
a.b: 120.00 short
	at a.a.a(SourceFile:5)
	at a.c.a(SourceFile:2)
	at android.view.View.performClick(View.java:7448)
=== end of report ===
=== crash report ===
Build: 4.2.0
a.d: 3.50 short
	at a.b.a(SourceFile:2)
	at a.c.a(Unknown Source)
	at a.a.a(SourceFile:2)
	at android.view.View.performClick(View.java:7506)
=== end of report ===
=== crash report ===
Build: 4.1.0
java.lang.IllegalStateException: closed
	at a.c.a(Unknown Source)
=== end of report ===
=== crash report ===
Build: 5.0.0-beta
a.b: 9.99 short
	at a.a.a(SourceFile:5)
=== end of report ===
