expect looks_like_number(each("7", "-3.50", "$12", "(40)", "80%", ".5", "10:45"))
expect not looks_like_number(each("", "-", "n/a", "v2"))

expect tail_width(each("7", "-7", "£3,492")) == 0
expect tail_width(each("7-", "7+", "(7)", "$(7)")) == 1
expect tail_width(each("7CR", "7DR", "7.5", ".5")) == 2
expect tail_width(each("2,615.00CR", "(0.125)")) == 5
expect tail_width(each("", "CR", "-", "()", "7)", "7%", "7.", "1.5G", "7--", "v2")) is none
