# files: old_shop
