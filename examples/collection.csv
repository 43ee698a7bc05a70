title,date,digitized
Snuffbox,late seventeenth century,no
Tile,1775,yes
Jug,about 1845,no
Fan,18th century,yes
Chair,late 19th century,no
Chair,1778,no
Goblet,1767,yes
Plate,about 1890,no
Vase,1754–1760,yes
Print,1873,no
Chair,about 1670,no
Vase,1621–1630,yes
Fan,late 18th century,yes
Chair,about 1780,no
Jug,1762–1772,no
Chair,ca. 1790,no
Tile,early 18th century,no
Plate,after 1760,yes
Clock,eighteenth century,yes
Sampler,first half of the 19th century,no
Print,late 19th century,no
Bowl,c. 1890,yes
Fan,1757–1767,yes
Chair,about 1745,no
Print,1855,no
Plate,1860s,no
Quilt,1810,yes
Print,seventeenth century,no
Plate,1920s,no
Print,1880,yes
Jug,1888,no
Vase,about 1925,no
Quilt,1873?,no
Spoon,late 18th century,no
Fan,1780s,yes
Teapot,c. 1760,no
Chair,mid 18th century,yes
Mirror,1923,no
Snuffbox,ca. 1785,no
Jug,first half of the 18th century,no
Snuffbox,18th century,yes
Teapot,1788,yes
Fan,late seventeenth century,yes
Fan,1771,no
Spoon,ca. 1895,yes
Spoon,first half of the 17th century,no
Sampler,mid 18th century,yes
Print,1704–1711,no
Quilt,1870,no
Snuffbox,Victorian,no
Mirror,1880,yes
Plate,1870,no
Print,mid 18th century,no
Mirror,1760s,yes
Snuffbox,1767,yes
Print,c. 1765,yes
Print,17th century,yes
Tile,after 1780,yes
Clock,ca. 1885,no
Spoon,n.d.,yes
Fan,20th century,no
Tile,1880,yes
Sampler,ca. 1870,no
Spoon,before 1810,yes
Goblet,c. 1830,no
Fan,"1750, restored 1920",no
Vase,1879,no
Quilt,1755–1762,no
Teapot,about 1885,no
Plate,c. 1795,yes
Jug,c. 1885,no
Goblet,1783,no
Chair,1653–1663,no
Clock,1631–1639,no
Spoon,late eighteenth century,yes
Tile,17th century,no
Mirror,1751,yes
Teapot,about 1780,no
Bowl,1803,no
Clock,18th century,no
Spoon,about 1800,no
Spoon,19th century,no
Fan,17th century,no
Vase,c. 1710,yes
Tile,1746,yes
Print,Victorian,yes
Fan,late nineteenth century,no
Jug,c. 1880,no
Sampler,before 1730,yes
Fan,1764,no
Fan,seventeenth century,no
Fan,1888–1897,no
Chair,1740s,no
Print,1850s,yes
Teapot,18th century,yes
Quilt,n.d.,no
Jug,1775?,yes
Snuffbox,mid 20th century,yes
Quilt,1750,no
Teapot,1755,yes
Quilt,1890s,no
Fan,about 1785,no
Tile,1680s,no
Tile,1670s,no
Quilt,1690s,no
Print,about 1785,yes
Plate,1916,no
Spoon,17th century,no
Jug,17th century,no
Clock,1749,no
Goblet,first half of the eighteenth century,no
Snuffbox,1820,no
Mirror,1920s,no
Goblet,1759,yes
Bowl,about 1760,no
Chair,1870s,no
Spoon,ca. 1800,yes
Tile,1922,no
Print,ca. 1870,yes
Spoon,eighteenth century,yes
Fan,eighteenth century,no
Quilt,1770s,yes
Chair,about 1715,no
Snuffbox,mid eighteenth century,yes
Quilt,1648?,yes
Chair,before 1680,no
Clock,18th century,yes
Tile,seventeenth century,yes
Mirror,late nineteenth century,no
Quilt,1925,no
Spoon,1893,no
Fan,1760s,yes
Chair,before 1780,yes
Goblet,first half of the seventeenth century,no
Tile,about 1770,no
Mirror,1668,yes
Clock,eighteenth century,no
Clock,17th century,no
Spoon,1894?,no
Mirror,1760s,no
Mirror,c. 1705,yes
Vase,ca. 1865,no
Quilt,1812–1818,yes
Vase,about 1755,yes
Vase,1800s,no
Clock,1896,yes
Sampler,1874–1876,no
Clock,1680s,no
Chair,1855,no
Sampler,18th century,yes
Snuffbox,1809,yes
Teapot,n.d.,no
Tile,1710s,yes
Plate,c. 1845,yes
Jug,1650s,no
Bowl,late eighteenth century,yes
Mirror,1781,yes
Jug,1791,yes
Fan,18th century,yes
Spoon,1783–1789,yes
Plate,1759–1767,no
Quilt,1757,no
Jug,16th century,no
Fan,1760s,no
Goblet,1778?,yes
Jug,about 1640,yes
Bowl,1735–1743,no
Vase,18th century,yes
Goblet,1660s,no
Spoon,,no
Spoon,ca. 1850,no
Chair,about 1815,no
Plate,after 1780,yes
Bowl,1750s,no
Chair,1641,yes
Spoon,1890-1870,no
Tile,eighteenth century,no
Tile,1920s,no
Spoon,c. 1665,yes
Plate,1770s,yes
Clock,about 1765,no
Clock,1670s,no
Spoon,Qing dynasty,no
Chair,late eighteenth century,yes
Snuffbox,19th century,yes
Fan,1880s,yes
Spoon,1750s,no
Spoon,1859,yes
Mirror,1742–1745,no
Chair,late 19th century,no
Bowl,c. 1770,no
Teapot,1891,no
Chair,,no
Bowl,1759,yes
Fan,1893–1900,yes
Goblet,eighteenth century,yes
Vase,about 1800,yes
Plate,about 1770,no
Chair,1885,no
Jug,seventeenth century,yes
Mirror,1890s,yes
Bowl,18th century,yes
Goblet,1810s,no
Chair,1888?,no
Spoon,18th century,yes
Quilt,before 1770,no
Snuffbox,1862–1875,yes
Fan,about 1640,no
Mirror,1871–1882,no
Teapot,first half of the 18th century,no
Plate,1920s,yes
Bowl,1776,no
Plate,twentieth century,no
Teapot,after 1680,yes
Bowl,1734–1745,yes
Jug,1610,no
Snuffbox,17th century,no
Mirror,1772,yes
Quilt,about 1895,no
Goblet,early twentieth century,no
Sampler,1923,no
Quilt,1741,no
Chair,first half of the 18th century,no
Quilt,ca. 1755,yes
Snuffbox,1793,yes
Clock,1817,yes
Chair,1770s,yes
Jug,Qing dynasty,no
Plate,1689?,no
Sampler,after 1760,yes
Teapot,ca. 1915,no
Chair,c. 1670,yes
Fan,after 1750,yes
Mirror,20th century,no
Print,c. 1895,no
Jug,1889,no
Tile,1760s,no
Clock,late seventeenth century,no
Quilt,about 1805,yes
Mirror,1764,no
Jug,1760 or 1820,yes
Spoon,c. 1905,no
Vase,1781?,yes
Mirror,ca. 1760,yes
Plate,mid 17th century,yes
Vase,1717?,no
Goblet,mid seventeenth century,no
Clock,1773?,no
Goblet,1729?,no
Teapot,1772,yes
Tile,1920s,no
Vase,1779,no
Chair,ca. 1880,no
Tile,1770s,yes
Jug,1765?,no
Spoon,c. 1890,no
Print,1762,no
Sampler,ca. 1870,no
Quilt,about 1645,no
Mirror,1858–1861,no
Vase,about 1890,no
Jug,18th century,no
Chair,1570s,no
Goblet,mid 18th century,yes
Clock,1760s,yes
Clock,ca. 1775,yes
Tile,about 1925,no
Plate,early 19th century,no
Spoon,after 1820,no
Spoon,1660s,no
Mirror,18th century,no
Print,second half of the 18th century,yes
Clock,1743?,no
Spoon,1878–1885,no
Teapot,ca. 1680,no
Tile,second half of the 17th century,no
Sampler,n.d.,yes
Plate,n.d.,no
Vase,c. 1760,no
Chair,ca. 1560,no
Sampler,1780s,no
Jug,1769–1777,no
Sampler,before 1760,yes
Print,1670s,no
Tile,1759,no
Jug,1773,no
Spoon,nineteenth century,no
Fan,1750s,yes
Bowl,1853,yes
Quilt,17th century,no
Teapot,1769,no
Quilt,ca. 1925,yes
Chair,about 1635,yes
Jug,early nineteenth century,yes
Chair,mid 18th century,no
Quilt,17th century,no
Jug,1871,no
Fan,early 18th century,no
Fan,1680s,yes
Chair,1757?,yes
Teapot,late 19th century,yes
Snuffbox,1870s,no
Print,1786,yes
Spoon,1885,no
Quilt,1775,yes
Clock,17th century,yes
Spoon,1924–1929,no
Clock,1780s,no
Quilt,mid 17th century,no
Tile,1678–1686,no
Snuffbox,1767?,no
Teapot,c. 1730,yes
Chair,second half of the 19th century,no
Plate,1930,no
Teapot,1883,no
Print,about 1865,no
Chair,ca. 1665,no
Sampler,ca. 1750,no
Clock,1890,no
Tile,late eighteenth century,no
Clock,1899,yes
Chair,second half of the 17th century,no
Fan,mid 17th century,no
Print,1753,no
Jug,sixteenth century,no
Sampler,c. 1770,yes
Goblet,1850s,yes
Quilt,1769?,no
Goblet,1790s,yes
Quilt,1928,no
Teapot,about 1730,no
Clock,early 20th century,yes
Jug,1859–1868,yes
Clock,16th century,no
Quilt,about 1790,no
Quilt,about 1770,no
Print,1900–1909,no
Goblet,second half of the eighteenth century,yes
Snuffbox,1762,yes
Mirror,n.d.,no
Clock,1800s,no
Chair,1751–1756,no
Clock,1890,no
Tile,mid 17th century,yes
Mirror,1664–1671,no
Jug,18th century,no
Mirror,1736,no
Spoon,1653–1658,no
Sampler,1800–1809,no
Teapot,c. 1655,no
Teapot,1770s,no
Mirror,1773–1779,yes
Jug,early 20th century,no
Sampler,c. 1765,yes
Teapot,before 1860,no
Print,n.d.,no
Tile,after 1770,no
Fan,twentieth century,no
Plate,1766,yes
Vase,1920,yes
Chair,1782,yes
Spoon,second half of the nineteenth century,no
Goblet,1650s,no
Print,about 1760,yes
Sampler,eighteenth century,no
Quilt,about 1865,yes
Mirror,1884,no
Bowl,1726?,yes
Clock,1750s,yes
Spoon,seventeenth century,no
Vase,late eighteenth century,no
Teapot,17th century,no
Fan,18th century,no
Print,1766–1773,yes
Teapot,about 1655,no
Tile,1763,no
Spoon,c. 1870,no
Bowl,c. 1800,no
Goblet,1700–1709,no
Quilt,18th century,no
Chair,nineteenth century,no
Snuffbox,mid 18th century,yes
Sampler,before 1790,no
Mirror,1662?,yes
Mirror,1803–1805,no
Spoon,late nineteenth century,yes
Chair,1650s,no
Quilt,1734,no
Bowl,1881–1891,yes
Tile,18th century,yes
Clock,1790s,no
Sampler,Qing dynasty,yes
Mirror,c. 1860,no
Snuffbox,mid 19th century,no
Plate,1651?,no
Vase,1904?,yes
Jug,1843–1848,no
Quilt,1770,yes
Vase,ca. 1770,no
Sampler,1762,yes
Tile,1750s,yes
Goblet,c. 1895,no
Print,1739?,no
Tile,c. 1925,yes
Chair,1660s,no
Snuffbox,1805-12,no
Clock,after 1610,no
Vase,18th century,yes
Fan,1865,no
Teapot,1678,no
Plate,c. 1660,no
Sampler,about 1895,no
Print,1844,no
Vase,1882,no
Tile,after 1760,yes
Vase,about 1745,yes
Chair,17th century,no
Goblet,1895,no
Print,ca. 1645,no
Tile,late 17th century,no
Chair,ca. 1755,no
Fan,about 1630,yes
Fan,1920s,no
Vase,1876,no
Teapot,1773,yes
Print,1818,no
Tile,ca. 1775,yes
Mirror,Victorian,no
Fan,1865,no
Clock,ca. 1665,no
Snuffbox,1859,no
Plate,ca. 1660,no
Spoon,1895,no
Mirror,18th century,no
Vase,about 1850,no
Quilt,1792,yes
Clock,1891–1895,yes
Fan,1755–1762,yes
Quilt,ca. 1675,no
Teapot,early 18th century,no
Jug,early 18th century,no
Tile,1665?,yes
Goblet,after 1760,yes
Vase,nineteenth century,no
Tile,about 1890,no
Jug,about 1660,no
Spoon,seventeenth century,no
Teapot,ca. 1715,no
Clock,1748,yes
Jug,1890s,no
Spoon,mid 18th century,no
Bowl,c. 1700,no
Teapot,about 1655,no
Sampler,17th century,yes
Goblet,second half of the nineteenth century,no
Chair,1920s,no
Sampler,1700–1709,yes
Clock,c. 1720,no
Quilt,1880–1890,no
Chair,18th century,no
Mirror,late 18th century,yes
Print,1799,yes
Goblet,c. 1895,no
Tile,c. 1670,no
Goblet,c. 1730,no
Chair,late 18th century,yes
Bowl,ca. 1675,yes
Teapot,1782,no
Goblet,late 17th century,yes
Spoon,c. 1685,yes
Teapot,1920s,no
Bowl,Qing dynasty,no
Fan,late 19th century,no
Vase,1880s,no
Print,1920s,no
Chair,1915,yes
Fan,second half of the seventeenth century,no
Clock,late 17th century,yes
Print,1877,no
Plate,eighteenth century,yes
Tile,1935,no
Jug,eighteenth century,yes
Fan,1918–1931,no
Plate,1746,no
Spoon,1928,no
Teapot,Victorian,no
Sampler,1650s,yes
Spoon,1903?,no
Fan,20th century,no
Print,1879,no
Clock,seventeenth century,no
Print,mid seventeenth century,yes
Tile,late 19th century,no
Print,late 17th century,no
Jug,seventeenth century,no
Bowl,about 1775,no
Vase,18th century,no
Snuffbox,second half of the 19th century,no
Plate,c. 1750,no
Clock,c. 1760,yes
Sampler,late 18th century,no
Teapot,1773?,yes
Quilt,1666?,no
Mirror,1734?,no
Clock,1877?,yes
Sampler,about 1745,yes
Mirror,about 1850,no
Sampler,before 1770,yes
Spoon,eighteenth century,yes
Plate,ca. 1675,no
Fan,1663–1670,no
Quilt,after 1750,yes
Quilt,19th century,no
Bowl,c. 1660,no
Jug,ca. 1760,no
Print,1762,no
Plate,1810s,no
Vase,1870s,no
Spoon,about 1760,yes
Goblet,17th century,yes
Print,late 19th century,yes
Chair,1862,no
Goblet,about 1830,no
Print,before 1900,no
Goblet,first half of the 17th century,yes
Vase,1879–1889,no
Quilt,17th century,no
Jug,1712?,yes
Tile,1861–1867,yes
Bowl,1745,no
Bowl,1884,yes
Vase,late 17th century,yes
Print,1851,no
Bowl,second half of the 17th century,no
Plate,1907,no
Clock,17th century,no
Clock,1656?,no
Plate,1766–1778,yes
Goblet,about 1740,yes
Quilt,1781,yes
Snuffbox,18th century,yes
Spoon,second half of the 18th century,no
Spoon,late 18th century,yes
Clock,1785,yes
Chair,1876–1889,no
Bowl,1694–1701,no
Chair,second half of the 18th century,no
Fan,1823,no
Spoon,about 1740,no
Goblet,1760s,yes
Vase,second half of the 18th century,yes
Vase,1769,yes
Vase,about 1865,no
Quilt,1772,yes
Jug,1772,yes
Quilt,19th century,no
Fan,1792,yes
Mirror,1756,yes
Sampler,before 1700,yes
Teapot,1770s,yes
Quilt,1684,no
Teapot,1772,yes
Bowl,18th century,no
Spoon,mid eighteenth century,no
Print,ca. 1895,no
Bowl,nineteenth century,no
Clock,1771,no
Fan,1907–1914,no
Goblet,mid 18th century,no
Snuffbox,early 20th century,no
Spoon,about 1780,no
Bowl,1760,yes
Vase,1760–1767,yes
Fan,1813,no
Spoon,1680s,yes
Plate,1813–1815,yes
Fan,c. 1780,yes
Fan,before 1870,yes
Quilt,1850,yes
Snuffbox,early eighteenth century,no
Fan,1692?,no
Quilt,1864–1873,no
Mirror,1878–1891,no
Spoon,about 1895,no
Fan,late 18th century,yes
Fan,1768–1772,yes
Goblet,1840,yes
Bowl,1905,no
Bowl,1771,yes
Snuffbox,1770,yes
Mirror,1931,no
Clock,eighteenth century,no
Quilt,1610?,no
Sampler,early 18th century,yes
Plate,about 1785,yes
Quilt,1751,yes
Print,1760s,yes
Teapot,1870s,no
Print,c. 1760,no
Teapot,early twentieth century,no
Bowl,1745,no
Plate,1859,no
Fan,about 1760,no
Print,1911–1918,no
Fan,first half of the eighteenth century,no
Bowl,ca. 1660,yes
Fan,18th century,yes
Teapot,1885,no
Tile,after 1680,no
Plate,second half of the eighteenth century,no
Bowl,1600–1609,no
Vase,mid eighteenth century,yes
Clock,ca. 1660,yes
Plate,1673,yes
Chair,ca. 1880,no
Mirror,1790s,no
Teapot,ca. 1760,no
Vase,1730s,yes
Snuffbox,1770s,yes
Vase,1782?,no
Spoon,1740s,yes
Jug,Victorian,yes
Fan,1790,no
Goblet,second half of the 19th century,no
Bowl,late 19th century,yes
Fan,1760s,yes
Vase,late 18th century,no
Chair,about 1850,no
Quilt,17th century,yes
Mirror,early 18th century,yes
Fan,c. 1685,no
Teapot,18th century,no
Quilt,1784,no
Teapot,1844–1850,no
Mirror,1677,no
Plate,1882?,no
Teapot,c. 1845,yes
Quilt,about 1780,no
Quilt,after 1800,yes
Jug,1892,no
Quilt,about 1755,yes
Clock,twentieth century,yes
Quilt,c. 1745,no
Fan,1684–1690,no
Goblet,ca. 1865,yes
Quilt,1886,no
Sampler,c. 1765,no
Mirror,1702–1713,no
Quilt,1863,no
Spoon,1898?,yes
Tile,1748,no
Jug,1899,no
Print,17th century,yes
Quilt,about 1765,yes
Chair,1935,yes
Fan,1759,no
Quilt,1780s,no
Snuffbox,ca. 1785,no
Mirror,late 19th century,yes
Tile,1677?,no
Print,about 1665,yes
Teapot,1847,no
Goblet,early eighteenth century,yes
Bowl,1814,no
Sampler,c. 1785,yes
Teapot,1760s,yes
Mirror,ca. 1770,no
Quilt,1915,no
Jug,1775,yes
Print,mid seventeenth century,no
Spoon,1660s,yes
Snuffbox,1814–1824,no
Jug,ca. 1705,no
Tile,1777?,yes
Quilt,1880–1884,yes
Clock,mid 17th century,no
Bowl,,yes
Snuffbox,ca. 1905,no
Jug,1867–1876,yes
Teapot,1925,no
Spoon,1684–1689,no
Quilt,ca. 1795,yes
Teapot,ca. 1760,yes
Print,c. 1900,yes
Sampler,1791,no
Chair,1886,no
Sampler,1760s,yes
Spoon,after 1660,no
Mirror,18th century,yes
Tile,ca. 1875,yes
Spoon,c. 1910,no
Mirror,17th century,no
Snuffbox,1660s,yes
Clock,1690,yes
Mirror,1765,yes
Tile,1870s,no
Snuffbox,1875,no
Vase,1735,yes
Print,c. 1865,no
Goblet,1774,no
Tile,1861,yes
Jug,seventeenth century,no
Mirror,1820s,no
Tile,1830?,yes
Sampler,1660s,yes
Sampler,late 19th century,no
Fan,ca. 1885,no
Plate,1764,yes
Vase,1769,yes
Spoon,ca. 1770,no
Goblet,1672,yes
Tile,about 1680,no
Goblet,1757?,yes
Bowl,1876–1883,no
Chair,seventeenth century,yes
Plate,18th century,yes
Vase,1874,no
Goblet,1754,yes
Print,about 1790,yes
Jug,second half of the 17th century,no
Clock,late nineteenth century,no
Print,1894–1903,yes
Vase,c. 1730,no
Snuffbox,1794,yes
Quilt,c. 1770,no
Teapot,1762,yes
Print,c. 1900,no
Spoon,before 1780,yes
Bowl,18th century,yes
Print,1751,no
Jug,1890s,yes
Goblet,first half of the 18th century,yes
Plate,second half of the 19th century,yes
Teapot,about 1665,no
Teapot,1763–1769,yes
Teapot,c. 1765,no
Quilt,1810,yes
Fan,ca. 1765,yes
Tile,before 1900,yes
Teapot,1620s,yes
Print,about 1805,yes
Plate,1661?,yes
Teapot,about 1905,no
Snuffbox,early 20th century,no
Spoon,early 18th century,no
Fan,nineteenth century,no
Sampler,late 19th century,no
Teapot,after 1780,yes
Vase,1769,no
Clock,17th century,no
Vase,c. 1580,yes
Print,second half of the 18th century,yes
Bowl,Victorian,yes
Vase,1870s,no
Plate,1670s,yes
Plate,c. 1895,yes
Teapot,1777,yes
Plate,eighteenth century,no
Spoon,eighteenth century,yes
Clock,c. 1885,no
Chair,1901,no
Chair,18th century,no
Snuffbox,first half of the 19th century,yes
Vase,1794–1802,yes
Sampler,17th century,no
Tile,18th century,yes
Sampler,1867–1875,no
Tile,c. 1770,yes
Jug,about 1895,no
Spoon,1800s,no
Teapot,1877–1886,yes
Teapot,17th century,no
Clock,ca. 1655,no
Tile,ca. 1885,yes
Bowl,1774,yes
Quilt,late 17th century,no
Snuffbox,1896,yes
Vase,late seventeenth century,no
Quilt,1570s,no
Sampler,c. 1680,no
Jug,early twentieth century,no
Tile,ca. 1770,no
Teapot,19th century,no
Goblet,1830,yes
Sampler,1660s,no
Vase,late eighteenth century,yes
Snuffbox,1760s,no
Spoon,1918,no
Print,,no
Vase,late 19th century,no
Bowl,1820s,no
Spoon,1835,no
Quilt,1567–1578,yes
Sampler,second half of the 18th century,no
Fan,1899,yes
Vase,20th century,no
Print,about 1765,no
Bowl,about 1665,no
Plate,1920,no
Clock,before 1900,yes
Chair,1870–1878,no
Clock,1922,no
Teapot,about 1675,yes
Quilt,about 1895,yes
Fan,about 1715,no
Fan,1755–1763,yes
Spoon,1794,no
Fan,1779,yes
Mirror,1888–1898,yes
Sampler,1767,no
Chair,1810s,no
Jug,1677–1678,yes
Snuffbox,c. 1765,yes
Chair,1750s,yes
Jug,ca. 1905,no
Sampler,1780s,no
Print,about 1865,no
Snuffbox,1763–1773,yes
Print,c. 1745,yes
Mirror,second half of the 18th century,no
Chair,after 1680,no
Vase,18th century,no
Chair,1748,yes
Spoon,1640s,yes
Teapot,c. 1775,no
Mirror,ca. 1895,no
Bowl,1795–1799,no
Print,1891,no
Quilt,about 1770,yes
Teapot,before 1620,no
Sampler,second half of the nineteenth century,no
Mirror,1782,no
Sampler,1802,yes
Quilt,17th century,no
Jug,about 1830,no
Clock,c. 1795,no
Vase,early 18th century,yes
Clock,1760s,no
Tile,about 1770,no
