--prefer Brook --within 50
