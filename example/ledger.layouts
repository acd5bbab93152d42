# A made-up bank's nightly ledger, which make_ledger.py writes.
record 100 ebcdic

# Every record starts with these.
sequence     zoned   8
branch       zoned   4
account      packed  6
record-type  text    2
posted       packed  5   YYYYMMDD

layout payment
  amount     packed  6
  fee        packed  3
  currency   text    3
  merchant   text    24
  terminal   binary  4

layout customer
  name       text    26
  street     text    24
  city       text    14
  born       zoned   8   YYYYMMDD
  spare      filler  3

layout balance
  opening    packed  8
  closing    packed  8
  rate       zoned   5
  reviewed   packed  4   YYYYDDD

# This fits a customer's bytes too, so only the cost tells them apart.
layout memo
  words      text    75
