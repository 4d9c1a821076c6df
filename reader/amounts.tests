expect looks_like_number(each("7", "-3.50", "$12", "(40)", "80%", ".5", "10:45"))
expect not looks_like_number(each("", "-", "n/a", "v2"))

expect tail_width(each("7", "-7", "£3,492")) == 0
expect tail_width(each("7-", "7+", "(7)", "$(7)")) == 1
expect tail_width(each("7CR", "7DR", "7.5", ".5")) == 2
expect tail_width(each("2,615.00CR", "(0.125)")) == 5
expect tail_width(each("", "CR", "-", "()", "7)", "7%", "7.", "1.5G", "7--", "v2")) is none

expect is_just_an_amount(each("7", "(4.50)", "12.50 CR", "DR 4", "$    4.50", "4.50 € CR"))
expect not is_just_an_amount(each("", "$", "CR", "$ -", "80%", "4 5", "245 MB", "Paid 4.50"))

expect is_quantity(each("245 MB", "80%  full", "$ 5 each"))
expect not is_quantity(each("", "245", "Jan 15", "3 of them", "$ 5 for each"))
