Ø‡¶eN?òú1CUë2€lè÷y! ™¯fL…ÏF?À÷×}šï