--prefer Ashby --within 9.34
