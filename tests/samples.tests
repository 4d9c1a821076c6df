// Texts and options that several files of tests read.

import spacetable { Level, Options }

pub const with_totals = Options { levels: [Level { total: "TOTAL" }] }

pub const by_region = Options {
  levels: [Level { total: "GRAND TOTAL" }, Level { opening: "REGION:", total: "TOTAL" }],
  notes: ["*** END"],
}

pub const regions = """
  CUST  NAME                   AMOUNT    DAYS
  REGION: NORTH
  1001  Baker and Sons       1,204.50      12
  1002  Northern Hardware      310.00CR     3
        and tools
                             --------
        TOTAL NORTH            894.50
  REGION: SOUTH AND ISLANDS
  2001  Diaz                    15.25      40
    TOTAL SOUTH AND ISLANDS     15.52
  GRAND TOTAL                  909.75 **
            *** END OF REPORT ***
  """

pub const by_fund = Options {
  heading_line: 3,
  levels: [
    Level { opening: "FUND", total: "TOTAL FUND" },
    Level { opening: "ACCOUNT", total: "TOTAL" },
  ],
  notes: ["CARRIED FORWARD"],
}

pub const funds = """
  LEDGER   PAGE 1
  FUND 10 General
  REF  MEMO            DEBIT     CREDIT
  ACCOUNT 4000 Rent and service charges
  J1   January        800.00
  CARRIED FORWARD     800.00
  \u{c}LEDGER   PAGE 2
  FUND 10 General
  REF  MEMO            DEBIT     CREDIT
  ACCOUNT 4000 Rent and service charges (Continued)
  J2   February       800.00      25.00
  TOTAL 4000        1,600.00      25.00
  ACCOUNT 4100 Fees
  J3   Bank             4.50
  TOTAL 4100            4.50          -
  TOTAL FUND 10     1,604.50      25.00
  """

pub const bills = """
  REF  MEMO                AMOUNT
  A1   Rent for the yard   800.00
  A2   Fee     late          4.50
  A3   Light and power      20.00
  TOTAL                    824.50
  A4   Water and drains     12.00
  A5   Stamps                3.00
  TOTAL                     15.00
  TOTAL                     15.00
  """

pub const orders = """
  ITEM     QTY           PAID     FEE     COST
  Nuts     1.5   $      0.10     1.00    $2.00
  Cable    2.5   $      0.20      n/a    €3.00
  Pumps    1.0   $     (1.00)    2.00    $1.00
  TOTAL    5     $     (0.70)    3.00    $6.00
  """

pub const paid = """
  ITEM               PAID
  Nuts     $        90.99
  Cable    $     7,210.25
  Pumps    $        88.08
  """
