¾9cÍé,³a#¹l¿sàŒOpœ-ß PGöõ‰O¸