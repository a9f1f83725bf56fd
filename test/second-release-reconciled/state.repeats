Všz˜œç‘þõoÛ&.²ª¼B}í&ßÔÉ„äØêä|;yD8BU