Ï¶ ü‰úæËãÏÅ)vMm©È“èk„®%ÿþµ™–Fo4R