áX¤0ýÅBAlBBoBBoBCyBCyBDiCXanBCyÁ•