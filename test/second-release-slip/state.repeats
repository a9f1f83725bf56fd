ErIÕî¶
"8n•íÂþ¹¢ùÁ~Ü'/VÅÊlÛ$Ïš