barnabók	barna+bók
bókasafn	bóka+safn
barnabókasafn	barna+bóka+safn
barnabókahöfundur	barna+bóka+höfundur
bókasafnsfræði	bóka+safns+fræði
bókasafnsfræðingur	bóka+safns+fræðingur
háskóli	há+skóli
háskólanemi	há+skóla+nemi
háskólabókasafn	há+skóla+bóka+safn
háskólabókasafnsvörður	há+skóla+bóka+safns+vörður
grunnskóli	grunn+skóli
grunnskólakennari	grunn+skóla+kennari
grunnskólakennarafélag	grunn+skóla+kennara+félag
flugvöllur	flug+völlur
flugvallarstjóri	flug+vallar+stjóri
Keflavíkurflugvöllur	Kefla+víkur+flug+völlur
eldfjall	eld+fjall
eldfjallafræði	eld+fjalla+fræði
eldfjallafræðingur	eld+fjalla+fræðingur
járnbraut	járn+braut
járnbrautarstöð	járn+brautar+stöð
aðaljárnbrautarstöð	aðal+járn+brautar+stöð
hæstiréttur	hæsti+réttur
hæstaréttardómari	hæsta+réttar+dómari
hæstaréttarlögmaður	hæsta+réttar+lög+maður
kvenréttindabarátta	kven+réttinda+barátta
sjómannadagur	sjó+manna+dagur
Vaðlaheiðarvegavinnuverkfærageymsluskúr	Vaðla+heiðar+vega+vinnu+verk+færa+geymslu+skúr
