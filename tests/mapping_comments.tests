// What a frame becomes where its mapping lacks a comment, or has one that isn't used.

import ./helpers/bank { ledger, npe }
import ./helpers/uploads { body_of, plain }

test "with no sourceFile comment, a Kotlin file is named after its class" {
  mapping = "{ledger}\ncom.bank.UtilsKt -> u:\n    1:1:void fmt():9:9 -> a"
  report = plain([npe, "\tat u.a(Utils.kt:1)"], mapping)
  expect body_of(report) == [npe, "\tat com.bank.UtilsKt.fmt(UtilsKt.java:9)"]
  expect report.key == "940c6dd197de60d2cac0fbebb33c289b"
}

test "a rewriteFrame comment removes no call from the text or the key" {
  mapping = """
    {ledger}
        7:7:void com.bank.Money.sum():0:0 -> c
        7:7:void post():43 -> c
        # \{"id":"com.android.tools.r8.rewriteFrame","conditions":["throws(Ljava/lang/NullPointerException;)"],"actions":["removeInnerFrames(1)"]}
    """
  report = plain([npe, "\tat a.c(SourceFile:7)"], mapping)
  expect body_of(report)
    == [npe, "\tat com.bank.Money.sum(Money.java:0)", "\tat com.bank.Ledger.post(Ledger.java:43)"]
  expect report.key == "0927ad418152c37c8174bec604afe6d2"
}
