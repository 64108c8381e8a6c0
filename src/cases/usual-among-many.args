--prefer Ashby --within 50
