barna	barn
bóka	bók
safns	safn
skóla	skóli
kennara	kennari
vallar	völlur
víkur	vík
víkur	víkja
fjalla	fjall
brautar	braut
hæsta	hár
hæsti	hár
há	hár
réttar	réttur
réttar	rétt
réttinda	réttindi
sjó	sjór
manna	maður
heiðar	heiði
vega	vegur
vinnu	vinna
færa	færi
geymslu	geymsla
grunn	grunnur
eld	eldur
