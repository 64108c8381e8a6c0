--prefer 'Brook Supply' --within 100
